// What several subjects' rules use.
import server/saved_state { Tx }
import ../roles { Role }

// This is deliberately not share/turnout's `fewest_ballots`, which the code goes by. If the rules
// read that too, a slip in it would change them both, and nothing would notice.
pub const ballots_needed = 3

pub fn is_member(tx: Tx) -> Bool { tx.role >= Role.member.rank() }
pub fn is_officer(tx: Tx) -> Bool { tx.role >= Role.officer.rank() }

pub fn has_no_repeats(members: [Text]) -> Bool {
  claim result == members.all_distinct(member => member)

  for position, member in members {
    if members[..position].has(member) { return false }
  }

  true
}
