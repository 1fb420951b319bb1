// A winner's answer. Each names the race that they were shown, so if a recount has moved them
// meanwhile, they don't answer for a seat that they haven't seen.
import server/backend { Tx, User }
import ./access
import ./ballot_box
import ./notices
import ./outcome { Outcome }
import ./paper { Seat }
import ./stages
import ./state { State }

export mutation accept(user: User, edit db: State, edit tx: Tx, id: Text, race: Size) {
  spec own = Seat { race, member: old tx.user_id }
  claim succeeds == (access.is_admitted(user) and stages.awaits_answer(old db, id, own))
  claim if succeeds {
    db.outcomes.row(id) is some(saved) and saved.accepted.has(own)
  }

  seat = Seat { race, member: tx.user_id }
  var outcome = access.outcome_to_answer(db, user, id, seat)
  outcome.accepted.push(seat)
  db.outcomes.put(id, outcome)
}

export mutation decline(user: User, edit db: State, edit tx: Tx, id: Text, race: Size) {
  spec own = Seat { race, member: old tx.user_id }
  claim succeeds == (access.is_admitted(user) and stages.awaits_answer(old db, id, own))
  claim if succeeds {
    db.outcomes.row(id) is some(saved) and saved.latest.declined.has(own)
  }

  seat = Seat { race, member: tx.user_id }
  outcome = access.outcome_to_answer(db, user, id, seat)
  recount(edit db, edit tx, id, outcome, seat)
}

// This may read ballots, so it mustn't return anything or fail.
fn recount(edit db: State, edit tx: Tx, id: Str, take outcome: Outcome, declined: Seat)
    fails nothing {
  count = ballot_box.count(db, id, outcome.latest.declined + [declined], tx.now)
  notices.announce_seats(edit tx, id, outcome.latest.seats(), count.seats())
  outcome.earlier.push(outcome.latest)
  outcome.latest = count
  db.outcomes.put(id, outcome)
}
