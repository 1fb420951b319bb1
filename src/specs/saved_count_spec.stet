// What it means for a saved result to be right. This calls none of the code that gathers or counts
// ballots, so a slip there can't change it too.
import server/private_rows
import ../outcome { Count }
import ../paper { Ballot }
import ../state { Envelope, State }
import ./counting_spec

// The latest count, and each that it replaced.
pub spec fn are_right(db: State, id: Str) -> Bool {
  saved = db.outcomes.row(id) else return true
  is_right(saved.latest, db, id) and every count in saved.earlier { is_right(count, db, id) }
}

pub spec fn is_right(count: Count, db: State, id: Str) -> Bool {
  db.papers.row(id) is some(published)
    and ballots_cast(db, id).size == db.ballots.count_in(:under(id))  // the turnout that's shown
    and counting_spec.is_rightly_settled(
      count.races,
      published,
      ballots_cast(db, id),
      count.declined,
    )
}

// Every ballot that's saved for this election, once each, and no other.
pub spec fn ballots_cast(db: State, id: Str) -> [Ballot] {
  db.ballots.entries().filter(row => row.0.0 == id).map(row => inside(row.1))
}

pub spec fn inside(envelope: Envelope) -> Ballot {
  envelope.ballot.read(private_rows.read_as(envelope.ballot.owner)) else Ballot { rankings: [] }
}
