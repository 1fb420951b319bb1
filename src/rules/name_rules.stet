// The rule for people's names.
import server/saved_state { Tx }
import ../state { State }
import ./common { is_officer }

pub fn check(before: State, after: State, edit tx: Tx) {
  // Voters know a candidate by their name. An officer gives one to each person whom they invite.
  tx.guard_rule("only an officer can set someone else's name", allow_names(before, after, tx))
}

fn allow_names(before: State, after: State, tx: Tx) -> Bool {
  after.names.all_changes(before.names, (member, _, _) => member == tx.user_id or is_officer(tx))
}
