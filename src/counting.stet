// The count itself, which depends only on the paper, the ballots and the seats that were declined.
// The claims here are proved against specs/counting_spec.stet, which says what a right answer is.
import server/store
import ./paper { Ballot, Paper, Seat }
import ./specs/counting_spec {
  has_seat, is_available, is_passed_on_to, is_rightly_counted, is_rightly_filled,
  is_rightly_settled, is_top_choice,
}

// `first_choices` is how many of the votes weren't passed on from someone else.
pub data Tally { candidate: Text, votes: Size, first_choices: Size }

// The count for one seat. `tallies` has the candidates who were still available, in the tie order.
pub data Round { tallies: List<Tally>, winner: Text }

// There's a round for each of the office's seats that was filled, in the order that they were won.
pub data RaceCount { rounds: List<Round> }

pub RaceCount is store.Row {
  version = 2

  fn upgrade(take old: OneSeatCount) -> RaceCount {
    winner = old.winner else return RaceCount { rounds: [] }
    RaceCount { rounds: [Round { tallies: old.tallies, winner }] }
  }
}

// What was saved while every office had one seat. A vacant one had no tallies.
data OneSeatCount { tallies: List<Tally>, winner: Text? }

pub OneSeatCount is store.Row

pub fn RaceCount.elects(self, member: Str) -> Bool {
  claim result == has_seat(member, @rounds)

  @rounds.any(round => round.winner == member)
}

// Settles every office, from the top down.
pub fn settle(paper: Paper, ballots: [Ballot], declined: [Seat]) -> List<RaceCount> {
  claim is_rightly_settled(result, paper, ballots, declined)

  // No office has more holders than its published seats.
  claim every race, count in result { count.rounds.size <= paper.races[race].seats }

  // Nobody holds two seats, in one office or in several.
  claim every count in result { count.rounds.all_distinct(round => round.winner) }
  claim every lower in 0..result.size {
    every higher in 0..lower {
      every round in result[lower].rounds { not has_seat(round.winner, result[higher].rounds) }
    }
  }

  // Nobody is given a seat in an office that they didn't stand for, or have declined.
  claim every race in 0..result.size {
    every round in result[race].rounds {
      paper.races[race].candidates.has(round.winner)
        and not declined.has(Seat { race, member: round.winner })
    }
  }

  // Nobody who stood is overlooked. Unless they declined or won something higher, they're counted
  // for each seat until they win one, and no seat is vacant while they have none.
  claim every race, count in result {
    every member in paper.races[race].candidates {
      declined.has(Seat { race, member })
        or any higher in 0..race { has_seat(member, result[higher].rounds) }
        or ((has_seat(member, count.rounds) or count.rounds.size == paper.races[race].seats)
          and every turn, round in count.rounds {
            has_seat(member, count.rounds[..turn])
              or any counted in round.tallies { counted.candidate == member }
          })
    }
  }

  var settled = List<RaceCount>()
  for race in 0..paper.races.size {
    available = still_available(paper, race, declined, settled)
    settled.push(fill_seats(race, paper.races[race].seats, ballots, available))
  }

  settled
}

// Gives them in the tie order.
fn still_available(paper: Paper, race: Size, declined: [Seat], higher: [RaceCount]) -> List<Text> {
  require race < paper.races.size
  claim result
    == paper.tie_order.filter(member => is_available(member, race, paper, declined, higher))

  paper.tie_order.filter(member => {
    paper.races[race].candidates.has(member)
      and not declined.has(Seat { race, member })
      and not higher.any(count => count.elects(member))
  })
}

// Every ballot counts in full for each seat.
fn fill_seats(race: Size, seats: Size, ballots: [Ballot], contenders: [Text]) -> RaceCount {
  claim is_rightly_filled(result.rounds, race, seats, ballots, contenders)

  var count = RaceCount { rounds: [] }
  while count.rounds.size < seats {
    available = contenders.filter(member => not count.elects(member))
    if available.is_empty() { break }
    count.rounds.push(count_round(race, ballots, available))
  }

  count
}

fn count_round(race: Size, ballots: [Ballot], available: [Text]) -> Round {
  require not available.is_empty()
  claim is_rightly_counted(result, race, ballots, available)

  // Going through the ballots for each candidate would be too slow in a crowded race.
  tops = top_piles(race, ballots, available)
  firsts = piles(ballots.map(ballot => ballot.ranking(race).first()))
  prove every candidate in available {
    (tops.get(candidate) else 0) - (firsts.get(candidate) else 0)
      == ballots.count(ballot => is_passed_on_to(candidate, ballot.ranking(race), available))
  }

  tallies = available.map(candidate => Tally {
    candidate,
    votes: tops.get(candidate) else 0,
    first_choices: firsts.get(candidate) else 0,
  })

  // Of several with the most, it's the first.
  leader = tallies.max_by(it => it.votes) else panic("someone is available")
  Round { winner: leader.candidate, tallies }
}

fn top_piles(race: Size, ballots: [Ballot], available: [Text]) -> Map<Text, Size> {
  claim every candidate: Text {
    (result.get(candidate) else 0)
      == ballots.count(ballot => is_top_choice(candidate, ballot.ranking(race), available))
  }

  running = Set.of(available)
  piles(ballots.map(ballot => ballot.ranking(race).first_where(choice => running.has(choice))))
}

// Gives how many times each candidate was chosen, if they were at all.
fn piles(choices: [Text?]) -> Map<Text, Size> {
  claim every candidate: Text {
    (result.get(candidate) else 0) == choices.count(choice => choice == candidate)
  }

  var sizes = Map<Text, Size>()
  for choice in choices {
    if choice is some(candidate) { sizes.get_or_insert(candidate, 0) += 1 }
  }

  sizes
}
