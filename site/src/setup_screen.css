.new-office { display: grid; grid-template-columns: minmax(0, 1fr) 7rem; gap: .75rem; align-items: start }
.new-office > button { grid-column: 1 / -1 }
.seats { flex: none; padding-inline: .4rem }
