// The counts, as every member sees them. They're made from the saved totals, and not from ballots.
import server/backend { User }
import ./access
import ./counting { Tally }
import ./outcome { Count }
import ./paper { Paper, Seat }
import ./state { State }

// `passed_on` is how many of the votes came from ballots whose first choice wasn't available.
pub data Score { key candidate: Text, votes: Int, passed_on: Int }

// Someone who stood in a race but wasn't counted in it.
pub data Absence { key candidate: Text, reason: Reason }
pub type Reason = won(office: Text) | declined

// `scores` has the winner first. `unused` is how many ballots ranked nobody who was available.
pub data RaceResult {
  office: Text,
  winner: Text?,
  scores: List<Score>,
  absences: List<Absence>,
  unused: Int,
}

// `cause` is the seat whose decline brought a recount.
pub data CountResult { at: Moment, cause: Seat?, races: List<RaceResult> }

// `unanswered` has the races whose winners have yet to accept, and `mine` is this member's, if any.
pub data Results {
  ballots: Int,
  latest: CountResult,
  earlier: List<CountResult>,
  unanswered: List<Int>,
  mine: Size?,
}

// With fewer than this passed on in a race, showing where they went would describe single ballots.
const fewest_passed_on_to_show = 3

// Gives none until voting has closed.
export query get(user: User, db: State, id: Text) -> Results? {
  claim succeeds == access.may_see(db, user, id)

  published = try access.published_paper(db, user, id)
  decided = try db.outcomes.get(id)
  ballots = db.ballots.count_under(id)
  unanswered = decided.unanswered()
  Results {
    ballots,
    latest: count_result(published, decided.latest, ballots),
    earlier: decided.earlier.map(count => count_result(published, count, ballots)),
    unanswered: unanswered.map(seat => Int(seat.race)),
    mine: unanswered.first_where(seat => seat.member == user.id)?.race,
  }
}

fn count_result(published: Paper, count: Count, ballots: Int) -> CountResult {
  races = List.filled_by(count.races.size, race => RaceResult {
    office: published.races[race].office,
    winner: count.races[race].winner,
    scores: scores(count.races[race].tallies),
    absences: absences(published, count, race),
    unused: ballots - count.races[race].tallies.sum(tally => Int(tally.votes)),
  })

  CountResult { at: count.at, cause: count.declined.last(), races }
}

// The tallies are in the tie order, which sorting keeps among those who are level.
fn scores(tallies: [Tally]) -> List<Score> {
  is_shown = tallies.sum(passed_on) >= fewest_passed_on_to_show
  tallies.sorted_by(tally => -Int(tally.votes)).map(tally => Score {
    candidate: tally.candidate,
    votes: tally.votes,
    passed_on: if is_shown { passed_on(tally) } else { 0 },
  })
}

fn passed_on(tally: Tally) -> Int { Int(tally.votes) - tally.first_choices }

fn absences(published: Paper, count: Count, race: Int) -> List<Absence> {
  published.races[race].candidates.filter_map(candidate => {
    if count.declined.any(seat => seat.race == race and seat.member == candidate) {
      return some(Absence { candidate, reason: :declined })
    }

    higher = try count.races[..race].find_where(it => it.winner == candidate)
    some(Absence { candidate, reason: :won(published.races[higher].office) })
  })
}
