// What it means to list an election truly, for the claims in elections.stet.
import ../elections { Duty, Summary }
import ../paper { Seat }
import ../state { State }
import ./stage_spec

// The offices are in the order that they're settled, and a result is called final just when no
// answer is left that could change it.
pub spec fn is_true_summary(shown: Summary, db: State, now: Moment) -> Bool {
  db.elections.row(shown.id) is some(saved)
    and shown.offices.size == saved.offices.size
    and every position, office in saved.offices {
      shown.offices[position].id == office.id
        and shown.offices[position].title == office.title
        and shown.offices[position].seats == office.seats
    }
    and (shown.stage is :final) == stage_spec.is_final(db, shown.id, now)
    and (shown.stage is :not_counted)
      == (db.outcomes.row(shown.id) is none and db.uncounted.row(shown.id) is not none)
}

// A member is asked to answer just when they hold a seat that they could accept or decline.
pub spec fn is_true_duty(duty: Duty?, db: State, id: Str, member: Str, now: Moment) -> Bool {
  (duty is some(:answer)) == any seat: Seat {
    seat.member == member and stage_spec.awaits_answer(db, id, seat, now)
  }
}
