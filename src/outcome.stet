// What's saved of an election once its voting has closed.
import ./counting { RaceCount }
import ./paper { Seat }

// One count of the ballots. `declined` has every seat that had been declined by then, in order.
pub data Count { at: Moment, declined: List<Seat>, races: List<RaceCount> }

pub data Outcome { latest: Count }
