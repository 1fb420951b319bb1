// Runs generated elections through the real server, beside tellers who count by hand. This covers
// what the proofs take as given: signing in, the routes, and saving and reading back.
import calls { Edit }
import server/scenarios { TestClient, kill, move_clock, start }
import ./main { play }
import ./offices
import ./seats
import ./helpers/club { Club, office_ids, open_voting, tie_order }

type Person = ann | bo | cy

table Person.called(self) -> Str {
  :ann => "Ann"
  :bo  => "Bo"
  :cy  => "Cy"
}

// Who stands for each office in `Club.nominating`.
const standing: List<List<Person>> = [[:ann, :bo], [:ann, :bo, :cy], [:ann, :cy]]

data Vote { voter: Person, rankings: [List<Person>; 3] }
type Votes = List<Vote> where it.size <= 5

type FewSeats = Int where 1 <= it <= 3
type Position = Size where it < 3

table Pause     | hours: Int {
  hour          | 1
  half_a_week   | 84
  nearly_a_week | 167
}

type Step =
  | accept(race: Position, turn: Position)
  | decline(race: Position, turn: Position)
  | pause(Pause)
  | restart

type Steps = List<Step> where it.size <= 10

type Tellers {
  seats: [FewSeats; 3],
  tie_order: List<Person>,
  ballots: Map<Person, List<List<Person>>> = Map(),
  accepted: List<(Int, Person)> = [],
  declined: List<(Int, Person)> = [],
  kept: List<(Int, Person)> = [],
  hours_waited: Map<(Int, Person), Int> = Map(),
}

// Two more ballots are blank.
fn Tellers.turnout(self) -> Int { @ballots.size + 2 }

data Pile { candidate: Person, votes: Int }

// One seat's piles, with the winner's first.
type Piles = List<Pile>

// Gives each race's filled seats.
fn Tellers.count(self) -> List<List<Piles>> {
  var races = List.filled(3, List<Piles>()), elected = List<Person>()
  for race in 0..3 {
    for _ in 0..@seats[race] {
      left = @tie_order.filter(
        it => standing[race].has(it) and not elected.has(it) and not @declined.has((race, it))
      )
      if left.is_empty() { continue }
      tops = @ballots.values().filter_map(ballot => ballot[race].first_where(it => left.has(it)))
      var piles =
        left.map(candidate => Pile { candidate, votes: tops.count(it => it == candidate) })
      piles.sort_by(pile => -pile.votes)
      elected.push(piles[0].candidate)
      races[race].push(piles)
    }
  }

  races
}

fn Tellers.unanswered(self) -> List<(Int, Person)> {
  var held = List<(Int, Person)>()
  for race, filled in @count() {
    for piles in filled { held.push((race, piles[0].candidate)) }
  }

  held.filter(seat => not @accepted.has(seat) and not @kept.has(seat))
}

fn Tellers.wait(edit self, hours: Int) {
  for seat in @unanswered() {
    @hours_waited.get_or_insert(seat, 0) += hours
    if @hours_waited.get(seat) is some(waited) and waited >= 168 { @kept.push(seat) }
  }
}

fn client(club: Club, person: Person) -> TestClient {
  match person {
    :ann => copy club.ann
    :bo => copy club.bo
    :cy => copy club.cy
  }
}

test "the server agrees with a count by hand, through any votes, answers, pauses and restarts" (
  sizes: [FewSeats; 3],
  votes: Votes,
  steps: Steps,
) with scenarios {
  set_time_limit(5m)
  play(() => {
    var club = Club.nominating()
    for race, office in office_ids(club.officer, club.id) {
      _ = club.officer.send(Server.offices.set_seats(club.id, office, Edit.of(1, sizes[race])))
    }

    open_voting(club.officer, club.id)
    drawn = tie_order(club.ann, club.id)
    var tellers = Tellers {
      seats: sizes,
      tie_order: drawn.flat_map(name => Person.all.filter(it => it.called() == name)),
    }

    for vote in votes { cast_and_note(club, edit tellers, vote) }
    club.cast_two_blanks()
    club.close()
    is_counted = tellers.turnout() >= 3
    expect (club.summary().stage is not :not_counted) == is_counted
    if not is_counted { return }

    compare(club, tellers)
    for step in steps {
      match step {
        :accept(race, turn) => answer(club, edit tellers, race, turn, is_accepting: true)
        :decline(race, turn) => answer(club, edit tellers, race, turn, is_accepting: false)
        :pause(pause) => {
          move_clock(1h * pause.hours)
          club = club.signed_in_again()
          tellers.wait(pause.hours)
        }
        :restart => {
          kill()
          start([])
        }
      }

      compare(club, tellers)
    }
  })
}

// Repeats, and people who aren't standing, are left off. ballots.tests has the spoiled ballots.
fn cast_and_note(club: Club, edit tellers: Tellers, vote: Vote) {
  var rankings = List.filled(3, List<Person>())
  for race, names in vote.rankings {
    for person in names {
      if standing[race].has(person) and not rankings[race].has(person) {
        rankings[race].push(person)
      }
    }
  }

  written = rankings.map(ranking => ranking.map(it => Text(it.called())).join(", "))
  club.vote(client(club, vote.voter), [written[0][..], written[1][..], written[2][..]])
  tellers.ballots[vote.voter] = rankings
}

// One of the office's holders answers for it.
fn answer(club: Club, edit tellers: Tellers, race: Position, turn: Position, is_accepting: Bool) {
  filled = tellers.count()[race]
  if filled.is_empty() { return }
  holder = filled[turn % filled.size][0].candidate
  seat = (Int(race), holder)
  call = if is_accepting {
    Server.seats.accept(club.id, race)
  } else {
    Server.seats.decline(club.id, race)
  }

  status = client(club, holder).post_call(call).status()
  expect status == if tellers.unanswered().has(seat) { 200 } else { 400 }
  if status != 200 { return }
  if is_accepting { tellers.accepted.push(seat) } else { tellers.declined.push(seat) }
  unanswered = tellers.unanswered()
  tellers.hours_waited.retain((held, _) => unanswered.has(held))
}

fn compare(club: Club, tellers: Tellers) {
  (shown, races) = (club.results(), tellers.count())
  expect shown.ballots == tellers.turnout() and shown.earlier.size == tellers.declined.size
  winners = club.winners()
  for race, filled in races {
    holders = Person.all.filter(person => filled.any(piles => piles[0].candidate == person))
    expect winners[race]
      == if holders.is_empty() { "Vacant" } else { holders.map(it => Text(it.called())).join(", ") }
    expect shown.latest.races[race].rounds.map(round => round.scores.map(it => it.votes))
      == read_out(filled)
    expect shown.answers[race].size == holders.size
    for i, holder in holders {
      expect match shown.answers[race][i] {
        :awaited(_) => tellers.unanswered().has((race, holder))
        :accepted => tellers.accepted.has((race, holder))
        :kept => tellers.kept.has((race, holder))
      }
    }
  }

  expect (club.summary().stage is :final) == tellers.unanswered().is_empty()
}

// The tellers read out each seat's votes, and stop after one that's won with one or two.
fn read_out(filled: [Piles]) -> List<List<Int>> {
  var figures = List<List<Int>>()
  for piles in filled {
    figures.push(piles.map(pile => pile.votes))
    if piles[0].votes is 1 | 2 { break }
  }

  figures
}
