// The rules for an election's offices and nominations, which can change until voting opens.
import server/saved_state { Tx }
import ../state { State }
import ./common { is_member, is_officer }

pub fn check(before: State, after: State, edit tx: Tx) {
  // Members vote on the offices that were published, so those can't change under them.
  kept_elections = tx.keeps_rule(
    "only an officer sets up an election, and only until voting opens",
    allow_elections(before, after, tx),
  )
  proved require kept_elections

  // Nominations go by an office's id, so a new title would put its candidates up for something
  // else. This is only guarded, since a proof can't know that a new office's id is unlike the
  // others'.
  tx.guard_rule("an office is never renamed", offices_keep_their_titles(before, after))

  // Otherwise someone could be elected against their will, or be taken out by a rival.
  kept_nominations = tx.keeps_rule(
    "members only put themselves forward or withdraw, and only until voting opens",
    allow_nominations(before, after, tx),
  )
  proved require kept_nominations
}

fn allow_elections(before: State, after: State, tx: Tx) -> Bool {
  after.elections.all_changes(
    before.elections,
    (id, existing, _) => is_officer(tx) and (existing is none or not before.papers.has(id)),
  )
}

fn offices_keep_their_titles(before: State, after: State) -> Bool {
  after.elections.all_changes(before.elections, (_, previous, next) => {
    (some(was), some(now)) = (previous, next) else return true
    was.offices.all(listed => now.offices.all(it => it.id != listed.id or it.title == listed.title))
  })
}

fn allow_nominations(before: State, after: State, tx: Tx) -> Bool {
  after.nominations.all_changes(before.nominations, ((id, member), _, nomination) => {
    if not after.elections.has(id) { return nomination is none }
    member == tx.user_id and is_member(tx) and not before.papers.has(id)
  })
}
