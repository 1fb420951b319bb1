// Opening the ballots to count them. main.stet lists the only code that may.
import server/private_rows
import ./counting
import ./outcome { Count }
import ./paper { Ballot, Seat }
import ./state { Envelope, State }

pub fn open(envelope: Envelope) -> Ballot {
  sealed = envelope.ballot
  sealed.read(private_rows.read_as(sealed.owner)) else panic("its owner can always read it")
}

pub fn count(db: State, id: Str, declined: List<Seat>, at: Moment) -> Count {
  published = db.papers.get(id) else panic("only an election that has a paper is counted")
  ballots = db.ballots.all().under(id).values().map(open)
  Count { at, declined, races: counting.settle(published, ballots, declined) }
}
