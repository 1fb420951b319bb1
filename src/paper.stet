// The ballot paper, and a ballot that's been filled in. People go by their account's id, and a race
// by its position on the paper, where 0 is the most senior office.

pub type NumberOfSeats = Int where 1 <= it <= 20, "Enter a whole number from 1 to 20."

pub data Race { office: Text, candidates: List<Text>, seats: NumberOfSeats = 1 }

// All that's published when voting opens. A tie goes to whoever is earlier in `tie_order`.
pub data Paper { races: List<Race>, tie_order: List<Text> }
  where races.all(race => race.candidates.all(candidate => tie_order.has(candidate)))

// Someone who stood, but wasn't on the roll. `name` is as it was shown, with any number.
pub data LeftOff { id: Text, name: Text, reason: Exclusion }
pub type Exclusion = disabled | waiting

// One person in one office. An office's seats are equal, so it doesn't say which of them they won.
pub data Seat { race: Size, member: Text }

// Each race has a ranking, with the first choice first. It may leave out anyone, or everyone.
pub data Ballot { rankings: List<List<Text>> }

pub fn Ballot.ranking(self, race: Size) -> [Text] {
  // The count and its claims both call this, so only this claim would notice a mistake in it.
  claim if @rankings.get(race) is some(ranked) { result == ranked } else { result.is_empty() }

  if race < @rankings.size { @rankings[race] } else { [] }
}

// Whether a ballot ranks only each race's own candidates, and none of them twice.
pub fn Paper.allows(self, ballot: Ballot) -> Bool {
  claim result
    == (ballot.rankings.size == @races.size and every race in 0..@races.size {
      every choice in ballot.rankings[race] {
        @races[race].candidates.has(choice)
          and ballot.rankings[race].count(other => other == choice) == 1
      }
    })

  if ballot.rankings.size != @races.size { return false }
  for position, race in @races {
    if not race.allows(ballot.rankings[position]) { return false }
  }

  true
}

fn Race.allows(self, ranking: [Text]) -> Bool {
  ranking.all(choice => @candidates.has(choice) and ranking.count(other => other == choice) == 1)
}
