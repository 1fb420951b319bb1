// What the election's rules mean, for the claims in counting.stet. None of this runs.
import ./counting { RaceCount }
import ./paper { Ballot, Paper, Seat }

// Each race is between just those who are still available, and goes to the right one of them.
pub spec fn is_rightly_settled(
  counts: [RaceCount],
  paper: Paper,
  ballots: [Ballot],
  declined: [Seat],
) -> Bool {
  counts.size == paper.races.size and every race in 0..counts.size {
    is_rightly_counted(
      counts[race],
      race,
      ballots,
      paper.tie_order.filter(member => is_available(member, race, paper, declined, counts[..race])),
    )
  }
}

// They stood for this office, haven't declined it, and haven't won a higher one.
pub spec fn is_available(
  member: Text,
  race: Size,
  paper: Paper,
  declined: [Seat],
  higher: [RaceCount],
) -> Bool {
  race < paper.races.size
    and paper.races[race].candidates.has(member)
    and not declined.has(Seat { race, member })
    and every count in higher { count.winner != member }
}

// They're available and ranked, and nobody who is ranked above them is available.
pub spec fn is_top_choice(candidate: Str, ranking: [Text], available: [Text]) -> Bool {
  any place in 0..ranking.size {
    ranking[place] == candidate
      and available.has(ranking[place])
      and every above in 0..place { not available.has(ranking[above]) }
  }
}

// They're the top choice only because the voter's first choice isn't available.
pub spec fn is_passed_on_to(candidate: Str, ranking: [Text], available: [Text]) -> Bool {
  is_top_choice(candidate, ranking, available)
    and ranking.first() is some(first)
    and not available.has(first)
}

// Each available candidate has a vote for each ballot on which they're the top choice. `available`
// is in the tie order.
pub spec fn is_rightly_counted(
  count: RaceCount,
  race: Size,
  ballots: [Ballot],
  available: [Text],
) -> Bool {
  count.tallies.size == available.size
    and every i in 0..available.size {
      count.tallies[i].candidate == available[i]
        and count.tallies[i].votes
          == ballots.count(ballot => is_top_choice(available[i], ballot.ranking(race), available))
        and count.tallies[i].votes - count.tallies[i].first_choices
          == ballots.count(ballot => is_passed_on_to(available[i], ballot.ranking(race), available))
    }
    and has_right_winner(count)
}

// Nobody has more votes than the winner, and nobody earlier in the tie order has as many. The
// office is vacant only if there's nobody to give it to.
pub spec fn has_right_winner(count: RaceCount) -> Bool {
  tallies = count.tallies
  winner = count.winner else return tallies.is_empty()
  any won in 0..tallies.size {
    tallies[won].candidate == winner
      and every rival in tallies { rival.votes <= tallies[won].votes }
      and every earlier in 0..won { tallies[earlier].votes < tallies[won].votes }
  }
}
