// The rules for casting a ballot.
import server/saved_state { Tx }
import ../ballot_box
import ../stages
import ../state { State }
import ./common { is_member }

pub fn check(before: State, after: State, edit tx: Tx) {
  // Nobody may change another's vote, and every recount has to find the same ballots.
  kept_ballots = tx.keeps_rule(
    "members cast only their own ballots, and only while voting is open",
    allow_ballots(before, after, tx),
  )
  proved require kept_ballots

  // Otherwise an officer could admit friends to swing a vote that's under way.
  kept_voters =
    tx.keeps_rule("nobody who is off the roll votes", voters_are_on_rolls(before, after))
  proved require kept_voters

  // A spoiled ballot is refused while its voter can still put it right, since nobody sees it later.
  tx.guard_rule("a ballot ranks only candidates, once each", ballots_fit_papers(before, after))
}

fn allow_ballots(before: State, after: State, tx: Tx) -> Bool {
  after.ballots.all_changes(before.ballots, ((id, voter), _, envelope) => {
    envelope is not none
      and voter == tx.user_id
      and is_member(tx)
      and before.papers.has(id)
      and not stages.has_closed(after, id)
      and not stages.is_overdue(before, id, tx.now)
  })
}

fn voters_are_on_rolls(before: State, after: State) -> Bool {
  after.ballots.all_changes(before.ballots, ((id, voter), _, _) => not after.is_off_roll(id, voter))
}

fn ballots_fit_papers(before: State, after: State) -> Bool {
  after.ballots.all_changes(before.ballots, ((id, _), _, envelope) => {
    envelope is some(cast)
      and after.papers.get(id) is some(published)
      and published.allows(ballot_box.open(cast))
  })
}
