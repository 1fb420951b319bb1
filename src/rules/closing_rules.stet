// The rules for closing the vote, which ends with a count or as "Not counted".
import server/saved_state { Tx }
import ../stages
import ../state { State }
import ./common { ballots_needed, is_officer }

pub fn check(before: State, after: State, edit tx: Tx) {
  // Moving one that had passed would reopen the voting.
  kept_deadlines = tx.keeps_rule(
    "only an officer moves a deadline, and not once it has passed",
    allow_deadlines(before, after, tx),
  )
  proved require kept_deadlines

  // Otherwise a member could cut the vote short, or people could vote after seeing a count.
  kept_closing = tx.keeps_rule(
    "only an officer or the deadline closes the voting, and it never reopens",
    allow_closing(before, after, tx),
  )
  proved require kept_closing

  // Its figures would show how those people voted.
  kept_turnout = tx.keeps_rule(
    "an election is never counted with fewer than three ballots",
    counts_have_enough_ballots(before, after),
  )
  proved require kept_turnout

  // Otherwise an officer could throw away a vote that they expected to lose.
  kept_uncounted = tx.keeps_rule(
    "an election ends uncounted only if it closes with too few ballots, and it stays so",
    allow_uncounted(before, after, tx),
  )
  proved require kept_uncounted
}

fn allow_deadlines(before: State, after: State, tx: Tx) -> Bool {
  after.deadlines.all_changes(before.deadlines, (id, _, deadline) => {
    if stages.has_closed(after, id) and deadline is none { return true }
    is_officer(tx) and not (before.papers.has(id) and stages.is_overdue(before, id, tx.now))
  })
}

fn allow_closing(before: State, after: State, tx: Tx) -> Bool {
  after.outcomes.all_changes(before.outcomes, (id, previous, next) => {
    decided = next else return false
    if previous is not none { return true }
    may_close(before, id, tx)
      and not after.uncounted.has(id)
      and decided.latest.declined.is_empty()
      and decided.accepted.is_empty()
      and decided.earlier.is_empty()
  })
}

fn may_close(db: State, id: Str, tx: Tx) -> Bool {
  db.papers.has(id) and (is_officer(tx) or stages.is_overdue(db, id, tx.now))
}

// A recount has the same ballots as the first count, so an older release's result can still have
// one.
fn counts_have_enough_ballots(before: State, after: State) -> Bool {
  after.outcomes.all_changes(
    before.outcomes,
    (id, previous, _) => previous is not none or after.ballots.count_under(id) >= ballots_needed,
  )
}

fn allow_uncounted(before: State, after: State, tx: Tx) -> Bool {
  after.uncounted.all_changes(before.uncounted, (id, previous, _) => {
    previous is none
      and may_close(before, id, tx)
      and not after.outcomes.has(id)
      and after.ballots.count_under(id) < ballots_needed
  })
}
