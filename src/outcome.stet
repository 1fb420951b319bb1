// What's saved of an election once its voting has closed.
import ../share/answering { hours_to_answer }
import ./counting { RaceCount }
import ./paper { Seat }
import ./specs/counting_spec { has_seat }

// One count of the ballots. `declined` has every seat that had been declined by then, in order.
pub data Count { at: Moment, declined: List<Seat>, races: List<RaceCount> }

// `earlier` has the counts that have been replaced, oldest first. A seat stays in `accepted` even
// if a recount takes it away, so someone who gets it back isn't asked again.
pub data Outcome { latest: Count, earlier: List<Count> = [], accepted: List<Seat> = [] }

// The seats that were won.
pub fn Count.seats(self) -> List<Seat> {
  claim every seat: Seat {
    result.has(seat)
      == (seat.race < @races.size and has_seat(seat.member, @races[seat.race].rounds))
  }

  var won = List<Seat>()
  for race, count in @races {
    won.extend(count.rounds.map(round => Seat { race, member: round.winner }))
  }

  won
}

pub fn Count.gives(self, seat: Seat) -> Bool {
  claim result == (seat.race < @races.size and has_seat(seat.member, @races[seat.race].rounds))

  @races.get(seat.race)?.elects(seat.member) == true
}

const time_to_answer = 1h * hours_to_answer

// When the time to answer for one of the latest count's seats runs out. It follows from the saved
// counts, so silence needs no timer, and changes nothing that's saved.
//
// Losing a seat ends its time, unless that had run out. Then it was as good as accepted, so someone
// who gets it back isn't asked again.
pub fn Outcome.answer_by(self, seat: Seat) -> Moment {
  for position, count in @earlier {
    ends = count.at + time_to_answer
    if count.gives(seat)
        and @earlier[position + 1..].all(later => later.gives(seat) or later.at >= ends) {
      return ends
    }
  }

  @latest.at + time_to_answer
}

// The seats whose holders can still answer. The result is final when there are none.
pub fn Outcome.unanswered(self, now: Moment) -> List<Seat> {
  @latest.seats().filter(seat => not @accepted.has(seat) and now < @answer_by(seat))
}
