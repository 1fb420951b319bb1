// Closing the vote, by hand or at a time that an officer has set.
import calls { Edit }
import server/backend { Staff, Tx }
import server/jobs
import ../share/turnout { fewest_ballots }
import ./access
import ./ballot_box
import ./notices
import ./outcome { Outcome }
import ./stages
import ./state { database, State }
import ./specs/stage_spec

// With no time, voting stays open until an officer closes it.
pub data Deadline { closes_at: Moment? }

export mutation close_now(officer: Staff, edit db: State, edit tx: Tx, id: Text) {
  claim succeeds == stage_spec.is_voting(old db, id, old tx.now)
  claim if succeeds { stage_spec.is_rightly_closed(db, id, old tx.now) }

  access.check_may_close(db, officer, id, tx.now)
  close(edit db, edit tx, id)
}

// This may read ballots, so it mustn't return anything or fail.
fn close(edit db: State, edit tx: Tx, id: Str) fails nothing {
  require stages.has_opened(db, id), not stages.has_closed(db, id)

  db.deadlines.remove(id)
  if db.ballots.count_under(id) < fewest_ballots { return db.uncounted.insert(id, tx.now) }

  count = ballot_box.count(db, id, [], tx.now)
  notices.announce_seats(edit tx, id, [], count.seats())
  db.outcomes.insert(id, Outcome { latest: count })
}

export mutation set_deadline(
  officer: Staff,
  edit db: State,
  edit tx: Tx,
  id: Text,
  change: Edit<Deadline>,
) -> Deadline {
  claim if succeeds {
    db.deadlines.row(id) == result.closes_at
      and if result.closes_at is some(time) { time > old tx.now }
  }

  access.check_may_close(db, officer, id, tx.now)
  deadline = change.over(Deadline { closes_at: db.deadlines.get(id) })
  schedule(edit db, id, deadline.closes_at, tx.now)
  deadline
}

pub fn schedule(edit db: State, id: Str, closes_at: Moment?, now: Moment) {
  time = closes_at else return db.deadlines.remove(id)
  if time <= now {
    fail calls.invalid("That time has already passed.", field: "closes_at")
  }

  db.deadlines.put(id, time)
}

pub fn add_timer(edit router: backend.Router) {
  router.background(
    () => jobs.when_due(database, db => db.deadlines.times(it => it.due), close_when_due)
  )
}

fn close_when_due(edit db: State, edit tx: Tx, id: Str) {
  claim if (old db).deadlines.row(id) is some(closes_at) and closes_at <= old tx.now {
    stage_spec.is_rightly_closed(db, id, old tx.now)
  }

  if stages.is_overdue(db, id, tx.now) { close(edit db, edit tx, id) }
}
