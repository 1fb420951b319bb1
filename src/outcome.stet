// What's saved of an election once its voting has closed.
import ./counting { RaceCount }
import ./paper { Seat }

// One count of the ballots. `declined` has every seat that had been declined by then, in order.
pub data Count { at: Moment, declined: List<Seat>, races: List<RaceCount> }

// `earlier` has the counts that have been replaced, oldest first. A seat stays in `accepted` even
// if a recount takes it away, so someone who gets it back isn't asked again.
pub data Outcome { latest: Count, earlier: List<Count> = [], accepted: List<Seat> = [] }

// The seats that were won.
pub fn Count.seats(self) -> List<Seat> {
  claim every seat: Seat {
    result.has(seat) == (seat.race < @races.size and @races[seat.race].winner == seat.member)
  }

  var won = List<Seat>()
  for race, count in @races {
    if count.winner is some(member) { won.push(Seat { race, member }) }
  }

  won
}

// The seats that are held, and haven't been accepted. The result is final when there are none.
pub fn Outcome.unanswered(self) -> List<Seat> {
  @latest.seats().filter(seat => not @accepted.has(seat))
}
