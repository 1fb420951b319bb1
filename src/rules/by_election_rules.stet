// The rules that make an election and its by-elections fill one committee.
import server/saved_state { Tx }
import ../committees
import ../specs/by_election_spec { are_two_under_way, follows, has_no_strays, stands_wrongly }
import ../stages
import ../state { State }

pub fn check(before: State, after: State, edit tx: Tx) {
  // Otherwise a recount, or another by-election, could fill the same seat.
  kept_calls = tx.keeps_rule(
    "a by-election is for just a final result's vacant seats, and no other is under way",
    allow_by_elections(before, after, tx),
  )
  proved require kept_calls

  // Otherwise an office could come to have more holders than were published.
  kept_vacancies = tx.keeps_rule(
    "a by-election keeps its first election, its offices and their seats",
    by_elections_keep_their_seats(before, after),
  )
  proved require kept_vacancies

  // Winning would give them a second seat, or an office that they gave up for good.
  kept_bars = tx.keeps_rule(
    "nobody stands in a by-election who has a seat, or for an office that they declined",
    nobody_barred_stands(before, after),
  )
  proved require kept_bars

  // Such a result was final, but a clock that's set back would give its winners time to answer.
  tx.guard_rule(
    "a result never changes once a by-election follows it",
    followed_results_stand(before, after),
    message: "A by-election has been called since, so this result can't change.",
  )

  if not tx.skips_proof {
    // `allow_by_elections` only looks at a new one. This shows that no other change leaves an
    // election with two under way.
    proved require every one: Text, other: Text, first: Text {
      if are_two_under_way(after, one, other, first, tx.now) {
        are_two_under_way(before, one, other, first, tx.now)
      }
    }

    // The next proof needs this. If rows could be left under an id that has no election, a new
    // by-election might start with candidates, or a result, that no rule had looked at.
    proved require every id: Text {
      if has_no_strays(before, id) { has_no_strays(after, id) }
    }

    // `nobody_barred_stands` only looks at a new nomination. This shows that no later change leaves
    // someone standing who couldn't stand now. It leaves out a change to a result that the
    // by-election follows, which `followed_results_stand` refuses.
    proved require every id: Text, earlier: Text, member: Text, office: Text {
      if (not follows(before, id, earlier)
            or after.outcomes.row(earlier) == before.outcomes.row(earlier))
          and has_no_strays(before, id)
          and has_no_strays(before, earlier)
          and stands_wrongly(after, id, earlier, member, office) {
        stands_wrongly(before, id, earlier, member, office)
      }
    }
  }
}

fn allow_by_elections(before: State, after: State, tx: Tx) -> Bool {
  after.elections.all_changes(before.elections, (id, previous, next) => {
    (none, some(called)) = (previous, next) else return true
    first = called.by_election_of else return true
    before.elections.get(first) is some(election)
      and election.by_election_of is none
      and stages.is_final(before, first, tx.now)
      and committees.by_elections_of(after, first)
        .all(other => other == id or not stages.is_under_way(before, other, tx.now))
      and not called.offices.is_empty()
      and called.offices == committees.vacancies(before, first, election)
  })
}

fn by_elections_keep_their_seats(before: State, after: State) -> Bool {
  after.elections.all_changes(before.elections, (_, previous, next) => {
    (some(was), some(now)) = (previous, next) else return true
    now.by_election_of == was.by_election_of
      and (was.by_election_of is none or now.offices == was.offices)
  })
}

fn nobody_barred_stands(before: State, after: State) -> Bool {
  after.nominations.all_changes(before.nominations, ((id, member), previous, next) => {
    nomination = next else return true
    nomination.offices.all(office => {
      previous?.offices.has(office) == true or committees.bar_on(after, id, member, office) is none
    })
  })
}

fn followed_results_stand(before: State, after: State) -> Bool {
  after.outcomes.all_changes(before.outcomes, (id, _, _) => not committees.is_followed(before, id))
}
