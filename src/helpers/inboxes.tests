// Reads the mail about an election. accounts.tests reads the codes and the links.
import server/scenarios { Checkpoint, wait }
import ./accounts { address_of }

// Gives the first line of each mail to them, which has its news.
pub fn news_for(name: Str, since: Checkpoint) -> List<Text> { mailed_lines(name, since, 0) }

// Each mail to them has to be a winner's. Gives what it says of their time to answer.
pub fn mailed_limits(name: Str, since: Checkpoint) -> List<Text> { mailed_lines(name, since, 2) }

fn mailed_lines(name: Str, since: Checkpoint, line: Size) -> List<Text> {
  wait(10s)
  since.outgoing_calls("MAIL {address_of(name)}").map(sent => Text(sent.body.lines()[line]))
}
