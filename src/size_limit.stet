// How large an election may be when its voting opens. A decline has to fit every ballot and every
// earlier count in a request's memory, and can come once for each candidate of each office. Run
// slow/finish_largest.py if you raise a limit, or change what a count saves.
import ./paper { Race }
import ./state { Roll }
import ./specs/size_limit_spec { is_within_limit }

const most_voters = 1_500
const most_offices = 50
const most_candidates = 400

// A count has a figure for each candidate for each seat.
const most_figures = 1_200

// Says all that's over the limit, if anything is.
pub fn why_too_large(races: [Race], roll: Roll) -> Text? {
  claim (result is none) == is_within_limit(races, roll)

  candidates = races.sum(race => Int(race.candidates.size))
  figures = races.sum(race => race.seats * Int(race.candidates.size))
  excesses = excess(roll.voters.size, most_voters, "people on the roll")
    + excess(races.size, most_offices, "offices")
    + excess(
      candidates,
      most_candidates,
      "candidates, counting each once per office that they stand for",
    )
    + excess(figures, most_figures, "candidates, counting each once per seat that they stand for")

  if excesses.is_empty() { return none }
  "This election is too large to open. {excesses.join(" ")}"
}

fn excess(amount: Int, limit: Int, what: Str) -> List<Text> {
  if amount <= limit { return [] }
  ["It has {amount.with_commas()} {what}, and the limit is {limit.with_commas()}."]
}
