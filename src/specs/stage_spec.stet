// What an election's stages mean, for the claims that say just when a request gets through. The
// store's rules would all hold on a server that refused everything. This doesn't call stages.stet,
// so a slip there can't change it too.
import ../paper { Seat }
import ../state { State }
import ./counting_spec { has_seat }

pub spec fn is_nominating(db: State, id: Str) -> Bool {
  db.elections.row(id) is not none and db.papers.row(id) is none
}

pub spec fn is_voting(db: State, id: Str, now: Moment) -> Bool {
  db.elections.row(id) is not none
    and db.papers.row(id) is not none
    and db.outcomes.row(id) is none
    and db.uncounted.row(id) is none
    and if db.deadlines.row(id) is some(closes_at) { now < closes_at }
}

// It has been counted if it has three ballots, even blank ones, and has ended uncounted if not.
// Each winner has 168 hours to answer.
pub spec fn is_rightly_closed(db: State, id: Str, now: Moment) -> Bool {
  has_enough = db.ballots.count_in(:under(id)) >= 3
  (db.outcomes.row(id) is not none) == has_enough
    and (db.uncounted.row(id) is none) == has_enough
    and if db.outcomes.row(id) is some(saved) {
      every seat: Seat { saved.answer_by(seat) == now + 168h }
    }
}

// The latest count gave this seat, it hasn't been accepted, and there's still time to answer.
pub spec fn awaits_answer(db: State, id: Str, seat: Seat, now: Moment) -> Bool {
  db.outcomes.row(id) is some(saved)
    and seat.race < saved.latest.races.size
    and has_seat(seat.member, saved.latest.races[seat.race].rounds)
    and not saved.accepted.has(seat)
    and now < saved.answer_by(seat)
}

// It has been counted, and no answer is left that could change it.
pub spec fn is_final(db: State, id: Str, now: Moment) -> Bool {
  db.outcomes.row(id) is not none and every seat: Seat { not awaits_answer(db, id, seat, now) }
}
