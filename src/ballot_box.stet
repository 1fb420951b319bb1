// Opening the ballots to count them. main.stet lists the only code that may.
import server/private_rows
import ./counting
import ./outcome { Count }
import ./paper { Ballot, Seat }
import ./state { Envelope, State }
import ./specs/saved_count_spec

pub fn open(envelope: Envelope) -> Ballot {
  claim identical(result, saved_count_spec.inside(envelope))

  sealed = envelope.ballot
  sealed.read(private_rows.read_as(sealed.owner)) else panic("its owner can always read it")
}

pub fn count(db: State, id: Str, declined: List<Seat>, at: Moment) -> Count {
  claim result.at == at and result.declined == declined
  claim saved_count_spec.is_right(result, db, id)

  published = db.papers.get(id) else panic("only an election that has a paper is counted")
  Count { at, declined, races: counting.settle(published, gather(db, id), declined) }
}

fn gather(db: State, id: Str) -> List<Ballot> {
  claim identical(result, saved_count_spec.ballots_cast(db, id))
  claim result.size == db.ballots.count_in(:under(id))

  rows = db.ballots.all().under(id).to_list()

  // The walk and the spec have the same rows, and both are in the order of their keys.
  spec wanted = db.ballots.entries().filter(row => row.0.0 == id)
  prove every row in rows { row.0.0 == id }
  prove every row in rows {
    any other in wanted { identical(row, other) }
  }

  prove every row in wanted {
    any other in rows { identical(row, other) }
  }

  prove every j in 0..rows.size {
    every i in 0..j { rows[i].0 < rows[j].0 }
  }

  prove every j in 0..wanted.size {
    every i in 0..j { wanted[i].0 < wanted[j].0 }
  }

  prove identical(rows, wanted) by { same_members_sorted(rows, wanted, (a, b) => a.0 < b.0) }
  rows.map(row => open(row.1))
}
