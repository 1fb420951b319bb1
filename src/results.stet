// The counts, as every member sees them. They're made from the saved totals, and not from ballots.
import server/backend { Now, User }
import ./access
import ./counting { Round, Tally }
import ./outcome { Count, Outcome }
import ./paper { Paper, Seat }
import ./state { State }
import ./specs/access_spec { may_see }
import ./specs/result_spec {
  shows_absences, shows_count, shows_just_public_rounds, shows_race, shows_round, shows_scores,
}
import ./specs/saved_count_spec
import ./specs/stage_spec

part specs/withheld_proof

// `passed_on` is how many of the votes came from ballots whose first choice wasn't available.
pub data Score { key candidate: Text, votes: Int, passed_on: Int }

// Someone who stood in a race but wasn't counted in it.
pub data Absence { key candidate: Text, reason: Reason }
pub type Reason = won(office: Text) | declined

// `scores` has the winner first. `unused` is how many ballots ranked nobody who was available.
pub data RoundResult { winner: Text, scores: List<Score>, unused: Int }

// `holders` is in order of name, as the paper's candidates are. `absences` is the same for each of
// the office's seats, so it leaves out the winners of the earlier ones. `rounds` stops where the
// figures are withheld, and the later seats' winners are only in `holders`.
pub data RaceResult {
  office: Text,
  seats: Int,
  holders: List<Text>,
  rounds: List<RoundResult>,
  absences: List<Absence>,
}

// `cause` is the seat whose decline brought a recount.
pub data CountResult { at: Moment, cause: Seat?, races: List<RaceResult> }

// A seat is `kept` if its winner's time ran out with no answer.
pub type Answer = awaited(until: Moment) | accepted | kept

// `answers` has one for each of each race's holders. `mine` is the race that awaits this member's.
pub data Results {
  ballots: Int,
  latest: CountResult,
  earlier: List<CountResult>,
  answers: List<List<Answer>>,
  mine: Size?,
}

// With fewer than this passed on for a seat, showing where they went would describe single ballots.
const fewest_passed_on_to_show = 3

// Gives none until voting has closed, and for good if there were too few ballots to count.
export query get(user: User, db: State, now: Now, id: Text) -> Results? {
  claim succeeds == may_see(db, user, id)
  claim if succeeds {
    (result is none) == (db.papers.row(id) is none or db.outcomes.row(id) is none)
  }

  // Each count is shown as it was saved.
  claim if succeeds
      and (result, db.outcomes.row(id), db.papers.row(id))
        is (some(shown), some(saved), some(on_show)) {
    shown.ballots == db.ballots.count_in(:under(id))
      and shows_count(shown.latest, saved.latest, on_show, shown.ballots)
      and shown.earlier.size == saved.earlier.size
      and every i, count in saved.earlier {
        shows_count(shown.earlier[i], count, on_show, shown.ballots)
      }
  }

  // The number of ballots is of those that were counted, and each seat's winner heads its list.
  claim if succeeds and result is some(shown) and saved_count_spec.are_right(db, id) {
    shown.ballots == saved_count_spec.ballots_cast(db, id).size
      and every race in shown.latest.races {
        every round in race.rounds { round.scores.first()?.candidate == round.winner }
      }
  }

  // Each office's holders are just those who won its seats.
  claim if succeeds
      and (result, db.outcomes.row(id)) is (some(shown), some(saved))
      and saved_count_spec.are_right(db, id) {
    every race, count in saved.latest.races {
      every member: Text {
        shown.latest.races[race].holders.has(member) == count.elects(member)
      }
    }
  }

  // A seat is shown as accepted only if it has been, and as awaited only until its time runs out.
  claim if succeeds and (result, db.outcomes.row(id)) is (some(shown), some(saved)) {
    shown.answers.size == shown.latest.races.size and every race, office in shown.latest.races {
      shown.answers[race].size == office.holders.size and every i, member in office.holders {
        answer = shown.answers[race][i]
        (answer is :accepted) == saved.accepted.has(Seat { race, member })
          and (answer is :awaited(_))
            == stage_spec.awaits_answer(db, id, Seat { race, member }, now)
          and if answer is :awaited(until) { until == saved.answer_by(Seat { race, member }) }
      }
    }
  }

  // A member is asked to answer just when they hold a seat that they could accept or decline.
  claim if succeeds and result is some(shown) {
    if shown.mine is some(own) {
      stage_spec.awaits_answer(db, id, Seat { race: own, member: user.id }, now)
    } else {
      every race: Size {
        not stage_spec.awaits_answer(db, id, Seat { race, member: user.id }, now)
      }
    }
  }

  published = try access.published_paper(db, user, id)
  decided = try db.outcomes.get(id)
  ballots = db.ballots.count_under(id)
  prove if saved_count_spec.are_right(db, id) {
    every race, count in decided.latest.races {
      every round in count.rounds { published.races[race].candidates.has(round.winner) }
    }
  }

  latest = count_result(published, decided.latest, ballots)
  answers = List.filled_by(latest.races.size, race => {
    latest.races[race].holders.map(member => answer_for(decided, Seat { race, member }, now))
  })

  Results {
    ballots,
    latest,
    earlier: decided.earlier.map(count => count_result(published, count, ballots)),
    answers,
    mine: decided.unanswered(now).first_where(seat => seat.member == user.id)?.race,
  }
}

pub fn answer_for(decided: Outcome, seat: Seat, now: Moment) -> Answer {
  if decided.accepted.has(seat) { return :accepted }
  until = decided.answer_by(seat)
  if now < until { :awaited(until) } else { :kept }
}

fn count_result(published: Paper, count: Count, ballots: Int) -> CountResult {
  claim shows_count(result, count, published, ballots)

  races = List.filled_by(count.races.size, race => race_result(published, count, race, ballots))
  CountResult { at: count.at, cause: count.declined.last(), races }
}

fn race_result(published: Paper, count: Count, race: Size, ballots: Int) -> RaceResult {
  claim shows_race(result, count, race, published, ballots)

  listed = published.races[race]
  saved = count.races[race]
  RaceResult {
    office: listed.office,
    seats: listed.seats,
    holders: listed.candidates.filter(member => saved.elects(member)),
    rounds: saved.rounds[..rounds_to_show(saved.rounds)].map(round => round_result(round, ballots)),
    absences: absences(published, count, race),
  }
}

// Once a seat is won with one or two votes, the later ones could spell out those voters' rankings.
fn rounds_to_show(rounds: [Round]) -> Size {
  claim shows_just_public_rounds(result, rounds)

  last = rounds.find_where(round => {
    round.tallies.any(it => it.candidate == round.winner and it.votes is 1 | 2)
  }) else return rounds.size

  last + 1
}

fn round_result(round: Round, ballots: Int) -> RoundResult {
  claim shows_round(result, round, ballots)

  RoundResult {
    winner: round.winner,
    scores: scores(round.tallies),
    unused: ballots - round.tallies.sum(tally => Int(tally.votes)),
  }
}

// The tallies are in the tie order, which sorting keeps among those who are level.
fn scores(tallies: [Tally]) -> List<Score> {
  claim every winner: Text { shows_scores(result, Round { tallies, winner }) }

  is_shown = tallies.sum(passed_on) >= fewest_passed_on_to_show
  tallies.sorted_by(tally => -Int(tally.votes)).map(tally => Score {
    candidate: tally.candidate,
    votes: tally.votes,
    passed_on: if is_shown { passed_on(tally) } else { 0 },
  })
}

fn passed_on(tally: Tally) -> Int { Int(tally.votes) - tally.first_choices }

fn absences(published: Paper, count: Count, race: Size) -> List<Absence> {
  require race < count.races.size, race < published.races.size
  claim shows_absences(result, count, race, published)

  published.races[race].candidates.filter_map(it => absence_of(it, published, count, race))
}

fn absence_of(candidate: Str, published: Paper, count: Count, race: Size) -> Absence? {
  if count.declined.any(seat => seat.race == race and seat.member == candidate) {
    return Absence { candidate, reason: :declined }
  }

  higher = try count.races[..race].find_where(it => it.elects(candidate))
  Absence { candidate, reason: :won(published.races[higher].office) }
}
