// The count itself, which depends only on the paper, the ballots and the seats that were declined.
// counting_rules.stet says what a right answer is, and the claims here are proved against that.
import ./counting_rules {
  is_available, is_passed_on_to, is_rightly_counted, is_rightly_settled, is_top_choice,
}
import ./paper { Ballot, Paper, Seat }

// `first_choices` is how many of the votes weren't passed on from someone else.
pub data Tally { candidate: Text, votes: Size, first_choices: Size }

// `tallies` has the candidates who were still available, in the tie order.
pub data RaceCount { tallies: List<Tally>, winner: Text? }

// Settles every office, from the top down.
pub fn settle(paper: Paper, ballots: [Ballot], declined: [Seat]) -> List<RaceCount> {
  claim is_rightly_settled(result, paper, ballots, declined)

  // Nobody holds two offices.
  claim every lower in 0..result.size {
    every higher in 0..lower {
      result[lower].winner is none or result[lower].winner != result[higher].winner
    }
  }

  // Nobody is given an office that they didn't stand for, or have declined.
  claim every race in 0..result.size {
    if result[race].winner is some(member) {
      paper.races[race].candidates.has(member) and not declined.has(Seat { race, member })
    }
  }

  // Nobody who stood is overlooked. They're counted, unless they declined or won something higher.
  claim every race in 0..result.size {
    every member in paper.races[race].candidates {
      declined.has(Seat { race, member })
        or any higher in 0..race { result[higher].winner == member }
        or (result[race].winner is not none
          and any counted in result[race].tallies { counted.candidate == member })
    }
  }

  var settled = List<RaceCount>()
  for race in 0..paper.races.size {
    available = still_available(paper, race, declined, settled)
    settled.push(count_race(race, ballots, available))
  }

  settled
}

// Gives them in the tie order.
fn still_available(paper: Paper, race: Size, declined: [Seat], higher: [RaceCount]) -> List<Text> {
  require race < paper.races.size
  claim result
    == paper.tie_order.filter(member => is_available(member, race, paper, declined, higher))

  paper.tie_order.filter(member => {
    paper.races[race].candidates.has(member)
      and not declined.has(Seat { race, member })
      and not higher.any(count => count.winner == member)
  })
}

fn count_race(race: Size, ballots: [Ballot], available: [Text]) -> RaceCount {
  claim is_rightly_counted(result, race, ballots, available)

  // Finding these again for each candidate would be too slow in a crowded race.
  tops = ballots.map(ballot => top_choice(ballot.ranking(race), available))
  tallies = available.map(candidate => tally(candidate, race, ballots, available, tops))
  RaceCount {
    winner: tallies.max_by(it => it.votes)?.candidate,  // Of several with the most, it's the first.
    tallies,
  }
}

fn tally(candidate: Str, race: Size, ballots: [Ballot], available: [Text], tops: [Text?]) -> Tally {
  proved require tops == ballots.map(ballot => top_choice(ballot.ranking(race), available))
  claim result.candidate == candidate
  claim result.votes
    == ballots.count(ballot => is_top_choice(candidate, ballot.ranking(race), available))
  claim if any member in available { member == candidate } {
    result.votes - result.first_choices
      == ballots.count(ballot => is_passed_on_to(candidate, ballot.ranking(race), available))
  }

  Tally {
    candidate,
    votes: tops.count(top => top == candidate),
    first_choices: ballots.count(ballot => ballot.ranking(race).first() == candidate),
  }
}

fn top_choice(ranking: [Text], available: [Text]) -> Text? {
  claim every candidate: Text {
    (result == candidate) == is_top_choice(candidate, ranking, available)
  }

  ranking.first_where(choice => available.has(choice))
}
