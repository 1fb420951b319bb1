// How far an election has got. There are two questions, and their answers differ in one case. The
// timer that closes the voting may run late, as when the server was down. Until it has run:
// - `stage_of` goes by what's saved, and so still says `:voting`, since there's no count to show.
//   The page, the list's "Vote now" and the mail about voting go by what's saved too.
// - `polls_at` heeds the closing time, and so says `:shut`. Whatever lets a request through goes by
//   that, so that a late timer gives nobody longer to vote, or to move the closing time.
import ./state { State }
import ./specs/stage_spec

pub type Stage = nominating | voting | provisional | final | not_counted

// The stage that members are shown.
pub fn stage_of(db: State, id: Str, now: Moment) -> Stage {
  if db.outcomes.has(id) {
    return if is_final(db, id, now) { :final } else { :provisional }
  }

  if db.uncounted.has(id) { return :not_counted }
  if has_opened(db, id) { :voting } else { :nominating }
}

pub type Polls = not_yet_open | open | shut

// Whether a ballot would be in time.
pub fn polls_at(db: State, id: Str, now: Moment) -> Polls {
  if has_closed(db, id) or is_overdue(db, id, now) { return :shut }
  if has_opened(db, id) { :open } else { :not_yet_open }
}

// This stays true after voting has closed.
pub fn has_opened(db: State, id: Str) -> Bool { db.papers.has(id) }

// It has been counted, or has ended uncounted. A closing time that has passed isn't enough.
pub fn has_closed(db: State, id: Str) -> Bool { db.outcomes.has(id) or db.uncounted.has(id) }

// Its closing time has passed, and the timer has yet to run.
pub fn is_overdue(db: State, id: Str, now: Moment) -> Bool {
  // The rules and the code both call this, so only this claim would notice a mistake in it.
  claim result == (db.deadlines.row(id) is some(closes_at) and closes_at <= now)

  deadline = db.deadlines.get(id) else return false
  now >= deadline
}

// This heeds a winner's time limit as soon as it has passed, since no timer has to run for that.
pub fn is_final(db: State, id: Str, now: Moment) -> Bool {
  claim result == stage_spec.is_final(db, id, now)

  db.outcomes.read(id, decided => decided.unanswered(now).is_empty()) == true
}

// It may yet seat or unseat someone.
pub fn is_under_way(db: State, id: Str, now: Moment) -> Bool {
  not is_final(db, id, now) and not db.uncounted.has(id)
}
