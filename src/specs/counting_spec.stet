// What the election's rules mean, for the claims in counting.stet.
import ../counting { RaceCount, Round }
import ../paper { Ballot, Paper, Seat }

// Each race is between just those who are still available, and goes to the right ones.
pub spec fn is_rightly_settled(
  counts: [RaceCount],
  paper: Paper,
  ballots: [Ballot],
  declined: [Seat],
) -> Bool {
  counts.size == paper.races.size and every race in 0..counts.size {
    is_rightly_filled(
      counts[race].rounds,
      race,
      paper.races[race].seats,
      ballots,
      paper.tie_order.filter(member => is_available(member, race, paper, declined, counts[..race])),
    )
  }
}

// Each seat is between the contenders who haven't won an earlier one. A seat is left vacant only if
// there are none.
pub spec fn is_rightly_filled(
  rounds: [Round],
  race: Size,
  seats: Int,
  ballots: [Ballot],
  contenders: [Text],
) -> Bool {
  rounds.size <= seats
    and every turn in 0..rounds.size {
      is_rightly_counted(rounds[turn], race, ballots, without_seats(contenders, rounds[..turn]))
    }
    and (rounds.size == seats or every member in contenders { has_seat(member, rounds) })
}

pub spec fn has_seat(member: Str, rounds: [Round]) -> Bool {
  any round in rounds { round.winner == member }
}

pub spec fn without_seats(contenders: [Text], rounds: [Round]) -> [Text] {
  contenders.filter(member => not has_seat(member, rounds))
}

// They stood for this office, haven't declined it, and haven't won a higher one.
pub spec fn is_available(
  member: Text,
  race: Size,
  paper: Paper,
  declined: [Seat],
  higher: [RaceCount],
) -> Bool {
  race < paper.races.size
    and paper.races[race].candidates.has(member)
    and not declined.has(Seat { race, member })
    and every count in higher { not has_seat(member, count.rounds) }
}

// They're available and ranked, and nobody who is ranked above them is available.
pub spec fn is_top_choice(candidate: Str, ranking: [Text], available: [Text]) -> Bool {
  any place in 0..ranking.size {
    ranking[place] == candidate
      and available.has(ranking[place])
      and every above in 0..place { not available.has(ranking[above]) }
  }
}

// They're the top choice only because the voter's first choice isn't available.
pub spec fn is_passed_on_to(candidate: Str, ranking: [Text], available: [Text]) -> Bool {
  is_top_choice(candidate, ranking, available)
    and ranking.first() is some(first)
    and not available.has(first)
}

// Each available candidate has a vote for each ballot on which they're the top choice. `available`
// is in the tie order.
pub spec fn is_rightly_counted(
  count: Round,
  race: Size,
  ballots: [Ballot],
  available: [Text],
) -> Bool {
  count.tallies.size == available.size
    and every i in 0..available.size {
      count.tallies[i].candidate == available[i]
        and count.tallies[i].votes
          == ballots.count(ballot => is_top_choice(available[i], ballot.ranking(race), available))
        and count.tallies[i].votes - count.tallies[i].first_choices
          == ballots.count(ballot => is_passed_on_to(available[i], ballot.ranking(race), available))
    }
    and has_right_winner(count)
}

// Nobody has more votes than the winner, and nobody earlier in the tie order has as many.
pub spec fn has_right_winner(count: Round) -> Bool {
  tallies = count.tallies
  any won in 0..tallies.size {
    tallies[won].candidate == count.winner
      and every rival in tallies { rival.votes <= tallies[won].votes }
      and every earlier in 0..won { tallies[earlier].votes < tallies[won].votes }
  }
}
