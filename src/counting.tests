// Each letter in these tests is a person, so "ba" ranks b and then a.
import ./paper { NumberOfSeats, Race }

fn people(letters: Str) -> List<Text> { List.filled_by(letters.size, i => Text(letters[i..i + 1])) }

fn paper_of(races: [Str], tie_order: Str) -> Paper {
  Paper {
    races: races.map(letters => Race { office: "Office", candidates: people(letters) }),
    tie_order: people(tie_order),
  }
}

fn with_seats(paper: Paper, seats: [NumberOfSeats]) -> Paper {
  Paper {
    ..paper,
    races: List.filled_by(seats.size, i => Race { ..paper.races[i], seats: seats[i] }),
  }
}

fn times(count: Size, rankings: [Str]) -> List<Ballot> {
  List.filled(count, Ballot { rankings: rankings.map(people) })
}

// Gives them in the order that they won. A vacant office is a dash.
fn holders(count: RaceCount) -> Text {
  if count.rounds.is_empty() { "-" } else { count.rounds.map(round => round.winner).join("") }
}

fn winners(counts: [RaceCount]) -> Text { counts.map(holders).join("") }

test "a winner's ballots in a lower race pass to each voter's next choice" {
  ballots = times(3, ["a", "acb"])
    + times(1, ["a", "a"])
    + times(3, ["b", "b"])
    + times(1, ["", "c"])
    + times(2, ["a", ""])
  counts = settle(paper_of(["ab", "abc"], "abc"), ballots, [])
  expect winners(counts) == "ac"
  expect counts[1].rounds[0].tallies == [
    Tally { candidate: "b", votes: 3, first_choices: 3 },
    Tally { candidate: "c", votes: 4, first_choices: 1 },
  ]
}

test "the most votes win, and a loser's ballots aren't passed on" {
  ballots = times(4, ["a"]) + times(3, ["bc"]) + times(2, ["cb"])
  expect winners(settle(paper_of(["abc"], "cba"), ballots, [])) == "a"
}

test "a tie goes by the tie order, among the leaders only" {
  ballots = times(2, ["a"]) + times(2, ["b"]) + times(1, ["c"])
  expect winners(settle(paper_of(["abc"], "cba"), ballots, [])) == "b"
  expect winners(settle(paper_of(["abc"], "cab"), ballots, [])) == "a"
}

test "with no ballots the tie order fills the offices, until nobody is left" {
  expect winners(settle(paper_of(["ab", "", "ab", "ab"], "ba"), [], [])) == "b-a-"
}

test "someone who declines goes back into their lower races, and may unseat its winner" {
  (two_offices, ballots) = (paper_of(["ab", "ac"], "cba"), times(1, ["ab", "ac"]))
  (first, second) = (Seat { race: 0, member: "a" }, Seat { race: 1, member: "a" })
  expect winners(settle(two_offices, ballots, [])) == "ac"
  expect winners(settle(two_offices, ballots, [first])) == "ba"
  expect winners(settle(two_offices, ballots, [first, second])) == "bc"
}

test "the largest group who vote alike take every seat, before the next office is filled" {
  two_offices = with_seats(paper_of(["abcd", "bcd"], "dcba"), [3, 1])
  ballots = times(4, ["abc", "bc"]) + times(3, ["d", ""])
  expect settle(two_offices, ballots, []).map(holders) == ["abc", "d"]
}

test "someone who declines leaves all of the office's seats, and may unseat a colleague" {
  two_seats = with_seats(paper_of(["abcd"], "abcd"), [2])
  ballots = times(4, ["ab"]) + times(3, ["bcd"]) + times(2, ["cd"])
  expect winners(settle(two_seats, ballots, [])) == "ab"
  expect winners(settle(two_seats, ballots, [Seat { race: 0, member: "b" }])) == "cd"
}

test "a ballot ranks only a race's own candidates, once each" {
  two_offices = paper_of(["ab", "bc"], "abc")
  expect two_offices.allows(times(1, [each("", "b", "ba"), "cb"])[0])
  expect not two_offices.allows(times(1, ["a", each("a", "bb", "bcb", "z")])[0])
  expect not two_offices.allows(times(1, ["a"])[0])
  expect not two_offices.allows(times(1, ["a", "b", ""])[0])
}

type Person = a | b | c | d

// One more than there are people is enough to leave a seat vacant.
type FewSeats = Int where 1 <= it <= 5

fn letters_of(persons: [Person]) -> Text { persons.map(person => person.name).join("") }

// Tellers would cross a name off every ballot, and then sort the ballots into piles by the top
// name.
test "the count agrees with crossing names off by hand" (
  seats: [FewSeats; 3],
  standing: [List<Person>; 3],
  declining: [List<Person>; 3],
  votes: List<[List<Person>; 3]>,
) {
  var expected = List.filled(3, List<Person>()), declined = List<Seat>()
  for race in 0..3 {
    for person in declining[race] { declined.push(Seat { race, member: person.name }) }
    for _ in 0..seats[race] {
      var left = copy standing[race]
      left.retain(
        person => not declining[race].has(person) and not expected.any(it => it.has(person))
      )
      var piles = [0; 4]
      for vote in votes {
        if vote[race].filter(person => left.has(person)) is [top, ..] { piles[Int(top)] += 1 }
      }

      left.sort_by(person => (-piles[Int(person)], -Int(person)))
      if left.first() is some(winner) { expected[race].push(winner) }
    }
  }

  three_offices =
    paper_of([letters_of(standing[0]), letters_of(standing[1]), letters_of(standing[2])], "dcba")
  ballots = votes.map(vote => Ballot { rankings: vote.map(it => people(letters_of(it))) })
  expect settle(with_seats(three_offices, [seats[0], seats[1], seats[2]]), ballots, declined)
      .map(holders)
    == expected.map(it => if it.is_empty() { "-" } else { letters_of(it) })
}

test "a large club is counted, with 2,000 ballots that rank 20 people for each of 10 offices" {
  set_time_limit(120s)
  (forward, backward) = ("abcdefghijklmnopqrst", "tsrqponmlkjihgfedcba")
  ballots = times(999, [forward[..]; 10]) + times(1_001, [backward[..]; 10])
  expect winners(settle(paper_of([forward[..]; 10], forward), ballots, [])) == "tsrqponmlk"
}

// The server gives up on a request after 10 s, so an election that took longer could never close.
test "an election is counted even if all 1,000 members stand for each of 10 offices, of 1 seat or 20" {
  seats: NumberOfSeats = each(1, 20)
  everyone = List.filled_by(1_000, number => number.zero_pad(33))
  crowded = Paper {
    races: List.filled(10, Race { office: "Office", candidates: everyone, seats }),
    tie_order: everyone,
  }

  // Each member votes for themselves, for nobody, or for the last in the tie order.
  rankings = each(
    everyone.map(voter => List.filled(1, copy voter)),
    List.filled(1_000, List<Text>()),
    List.filled(1_000, everyone[990..].reversed()),
  )
  ballots = rankings.map(ranking => Ballot { rankings: List.filled(10, copy ranking) })
  expected = if rankings[0].size == 10 { rankings[0] + everyone } else { copy everyone }
  expect settle(crowded, ballots, []).flat_map(count => count.rounds.map(round => round.winner))
    == expected[..10 * seats]
}
