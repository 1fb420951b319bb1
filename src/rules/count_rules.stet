// The rules for each count and recount that's saved.
import server/saved_state { Checks, Tx }
import ../ballot_box
import ../counting { RaceCount }
import ../specs/saved_count_spec
import ../state { State }
import ./common { has_no_repeats }

pub fn check(before: State, after: State, edit tx: Tx) {
  // Nobody can see the ballots to check a result, so they're counted again as it's saved.
  tx.guard_rule("a result is the count of its ballots", counts_match_ballots(before, after))

  if not tx.skips_proof {
    // `counts_match_ballots` shares its count with the code that it checks, and this doesn't. It's
    // true of an election that has no result, so it's true of each from the start.
    proved require every id: Text {
      if saved_count_spec.are_right(before, id) { saved_count_spec.are_right(after, id) }
    }
  }
}

pub fn check_invariants(before: State, after: State, edit checks: Checks) {
  // This is the app's main promise, so it's tested of an older release's results too.
  kept_one_seat = checks.keeps_rule("nobody holds two seats", nobody_holds_two_seats(before, after))
  proved require kept_one_seat
}

fn counts_match_ballots(before: State, after: State) -> Bool {
  after.outcomes.all_changes(before.outcomes, (id, _, next) => {
    saved = next?.latest else return false
    after.papers.has(id) and saved == ballot_box.count(after, id, saved.declined, saved.at)
  })
}

pub fn nobody_holds_two_seats(before: State, after: State) -> Bool {
  after.outcomes.all_new_values(
    before.outcomes,
    decided => decided.latest.races,
    races => has_distinct_winners(races),
  )
}

fn has_distinct_winners(races: [RaceCount]) -> Bool {
  for position, race in races {
    if not has_no_repeats(race.rounds.map(round => round.winner))
        or race.rounds.any(round => races[..position].any(higher => higher.elects(round.winner))) {
      return false
    }
  }

  true
}
