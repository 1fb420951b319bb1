.new-office { align-items: end }
