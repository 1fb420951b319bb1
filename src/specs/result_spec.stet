// What it means to show a saved count rightly, for the claims in results.stet.
import ../counting { Round, Tally }
import ../outcome { Count }
import ../paper { Paper, Seat }
import ../results { Absence, CountResult, RaceResult, RoundResult, Score }
import ./counting_spec { has_right_winner, has_seat, is_available }

pub spec fn shows_count(shown: CountResult, count: Count, published: Paper, ballots: Int) -> Bool {
  shown.at == count.at
    and shown.cause == count.declined.last()
    and shown.races.size == count.races.size
    and every race in 0..count.races.size {
      shows_race(shown.races[race], count, race, published, ballots)
    }
}

pub spec fn shows_race(
  shown: RaceResult,
  count: Count,
  race: Size,
  published: Paper,
  ballots: Int,
) -> Bool {
  count.races.get(race) is some(saved)
    and published.races.get(race) is some(listed)
    and shown.office == listed.office
    and shown.seats == listed.seats
    and shown.holders == listed.candidates.filter(member => has_seat(member, saved.rounds))
    and shows_absences(shown.absences, count, race, published)
    and shows_just_public_rounds(shown.rounds.size, saved.rounds)
    and every turn, round in shown.rounds { shows_round(round, saved.rounds[turn], ballots) }
}

// A seat is among those shown just when no earlier one was won with one or two votes.
pub spec fn shows_just_public_rounds(shown: Int, rounds: [Round]) -> Bool {
  shown <= rounds.size and every turn in 0..rounds.size {
    (turn < shown) == every earlier in 0..turn { not is_won_with_few(rounds[earlier]) }
  }
}

// Each office has the same holders, and the same seats up to one that's won with one or two votes.
pub spec fn differ_only_where_withheld(one: Count, other: Count) -> Bool {
  one.declined == other.declined
    and one.races.size == other.races.size
    and every race in 0..one.races.size {
      these = one.races[race].rounds
      those = other.races[race].rounds
      these.size == those.size
        and every member: Text { has_seat(member, these) == has_seat(member, those) }
        and every turn in 0..these.size {
          these[turn] == those[turn] or any earlier in 0..turn { is_won_with_few(these[earlier]) }
        }
    }
}

pub spec fn is_won_with_few(round: Round) -> Bool {
  any tally in round.tallies { tally.candidate == round.winner and 1 <= tally.votes <= 2 }
}

pub spec fn shows_round(shown: RoundResult, saved: Round, ballots: Int) -> Bool {
  shown.winner == saved.winner
    and shows_scores(shown.scores, saved)
    and shown.unused == ballots - saved.tallies.sum(tally => Int(tally.votes))
}

// Each candidate who was counted is listed once, with their own votes. The most votes come first,
// and the winner heads the list even in a tie.
pub spec fn shows_scores(scores: [Score], saved: Round) -> Bool {
  is_permutation(
    scores.map(score => (score.candidate, score.votes, score.passed_on)),
    saved.tallies.map(
      tally => (tally.candidate, Int(tally.votes), passed_on_to_show(tally, saved.tallies))
    ),
  )
    and every i in 1..scores.size { scores[i - 1].votes >= scores[i].votes }
    and if has_right_winner(saved) { scores.first()?.candidate == saved.winner }
}

// Nothing is shown unless at least three votes for the seat were passed on.
pub spec fn passed_on_to_show(tally: Tally, tallies: [Tally]) -> Int {
  if tallies.sum(it => Int(it.votes) - it.first_choices) < 3 { return 0 }
  Int(tally.votes) - tally.first_choices
}

// Everyone who stood but wasn't available is listed, and each reason is true.
pub spec fn shows_absences(
  absences: [Absence],
  count: Count,
  race: Size,
  published: Paper,
) -> Bool {
  race < count.races.size
    and race < published.races.size
    and absences.map(absence => absence.candidate) == published.races[race].candidates.filter(
      member => not is_available(member, race, published, count.declined, count.races[..race])
    )
    and every absence in absences { has_true_reason(absence, count, race, published) }
}

// If someone declined this office and also holds a higher one, the reason is that they declined.
pub spec fn has_true_reason(absence: Absence, count: Count, race: Size, published: Paper) -> Bool {
  has_declined = count.declined.has(Seat { race, member: absence.candidate })
  match absence.reason {
    :declined => has_declined
    :won(office) => not has_declined and any higher in 0..race {
      count.races.get(higher) is some(won)
        and has_seat(absence.candidate, won.rounds)
        and published.races.get(higher)?.office == office
    }
  }
}
