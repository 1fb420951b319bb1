// A winner's answer. Each names the race that they were shown, so if a recount has moved them
// meanwhile, they don't answer for a seat that they haven't seen.
import server/backend { Tx, User }
import ./access
import ./ballot_box
import ./notices
import ./outcome { Outcome }
import ./paper { Seat }
import ./state { State }
import ./specs/access_spec { is_admitted }
import ./specs/stage_spec

export mutation accept(user: User, edit db: State, edit tx: Tx, id: Text, race: Size) {
  spec own = Seat { race, member: old tx.user_id }
  claim succeeds == (is_admitted(user) and stage_spec.awaits_answer(old db, id, own, old tx.now))
  claim if succeeds {
    db.outcomes.row(id) is some(saved) and saved.accepted.has(own)
  }

  seat = Seat { race, member: tx.user_id }
  var outcome = access.outcome_to_answer(db, user, id, seat, tx.now)
  outcome.accepted.push(seat)
  db.outcomes.put(id, outcome)
}

export mutation decline(user: User, edit db: State, edit tx: Tx, id: Text, race: Size) {
  spec own = Seat { race, member: old tx.user_id }
  claim succeeds == (is_admitted(user) and stage_spec.awaits_answer(old db, id, own, old tx.now))
  claim if succeeds {
    db.outcomes.row(id) is some(saved) and saved.latest.declined.has(own)
  }

  // A recount doesn't restart the time of anyone whom it leaves in their seat. Anyone else has 168
  // hours, unless their time for that seat had run out by an earlier count.
  claim if succeeds
      and ((old db).outcomes.row(id), db.outcomes.row(id)) is (some(was), some(saved)) {
    every held in saved.latest.seats() {
      if was.latest.gives(held) {
        saved.answer_by(held) == was.answer_by(held)
      } else {
        saved.answer_by(held) == old tx.now + 168h
          or (any count in was.earlier {
            count.gives(held) and saved.answer_by(held) == count.at + 168h
          } and any count in saved.earlier { saved.answer_by(held) <= count.at })
      }
    }
  }

  seat = Seat { race, member: tx.user_id }
  outcome = access.outcome_to_answer(db, user, id, seat, tx.now)
  recount(edit db, edit tx, id, outcome, seat)
}

// This may read ballots, so it mustn't return anything or fail.
fn recount(edit db: State, edit tx: Tx, id: Str, take outcome: Outcome, declined: Seat)
    fails nothing {
  count = ballot_box.count(db, id, outcome.latest.declined + [declined], tx.now)
  notices.announce_seats(edit tx, id, outcome.latest.seats(), count.seats())
  outcome.earlier.push(outcome.latest)
  outcome.latest = count
  db.outcomes.put(id, outcome)
}
