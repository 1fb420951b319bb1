// Each letter in these tests is a person, so "ba" ranks b and then a.
import ./paper { Race }

fn people(letters: Str) -> List<Text> { List.filled_by(letters.size, i => Text(letters[i..i + 1])) }

fn paper_of(races: [Str], tie_order: Str) -> Paper {
  Paper {
    races: races.map(letters => Race { office: "Office", candidates: people(letters) }),
    tie_order: people(tie_order),
  }
}

fn times(count: Size, rankings: [Str]) -> List<Ballot> {
  List.filled(count, Ballot { rankings: rankings.map(people) })
}

// A vacant office is a dash.
fn winners(counts: [RaceCount]) -> Text { counts.map(count => count.winner else "-").join("") }

test "a winner's ballots in a lower race pass to each voter's next choice" {
  ballots = times(3, ["a", "acb"])
    + times(1, ["a", "a"])
    + times(3, ["b", "b"])
    + times(1, ["", "c"])
    + times(2, ["a", ""])
  counts = settle(paper_of(["ab", "abc"], "abc"), ballots, [])
  expect winners(counts) == "ac"
  expect counts[1].tallies == [
    Tally { candidate: "b", votes: 3, first_choices: 3 },
    Tally { candidate: "c", votes: 4, first_choices: 1 },
  ]
}

test "the most votes win, and a loser's ballots aren't passed on" {
  ballots = times(4, ["a"]) + times(3, ["bc"]) + times(2, ["cb"])
  expect winners(settle(paper_of(["abc"], "cba"), ballots, [])) == "a"
}

test "a tie goes by the tie order, among the leaders only" {
  ballots = times(2, ["a"]) + times(2, ["b"]) + times(1, ["c"])
  expect winners(settle(paper_of(["abc"], "cba"), ballots, [])) == "b"
  expect winners(settle(paper_of(["abc"], "cab"), ballots, [])) == "a"
}

test "with no ballots the tie order fills the offices, until nobody is left" {
  expect winners(settle(paper_of(["ab", "", "ab", "ab"], "ba"), [], [])) == "b-a-"
}

test "someone who declines goes back into their lower races, and may unseat its winner" {
  (two_offices, ballots) = (paper_of(["ab", "ac"], "cba"), times(1, ["ab", "ac"]))
  (first, second) = (Seat { race: 0, member: "a" }, Seat { race: 1, member: "a" })
  expect winners(settle(two_offices, ballots, [])) == "ac"
  expect winners(settle(two_offices, ballots, [first])) == "ba"
  expect winners(settle(two_offices, ballots, [first, second])) == "bc"
}

test "a ballot ranks only a race's own candidates, once each" {
  two_offices = paper_of(["ab", "bc"], "abc")
  expect two_offices.allows(times(1, [each("", "b", "ba"), "cb"])[0])
  expect not two_offices.allows(times(1, ["a", each("a", "bb", "bcb", "z")])[0])
  expect not two_offices.allows(times(1, ["a"])[0])
  expect not two_offices.allows(times(1, ["a", "b", ""])[0])
}

type Person = a | b | c | d

fn letters_of(persons: [Person]) -> Text { persons.map(person => person.name).join("") }

// Tellers would cross a name off every ballot, and then sort the ballots into piles by the top
// name.
test "the count agrees with crossing names off by hand" (
  standing: [List<Person>; 3],
  declining: [List<Person>; 3],
  votes: List<[List<Person>; 3]>,
) {
  var expected = List<Person?>(), declined = List<Seat>()
  for race in 0..3 {
    for person in declining[race] { declined.push(Seat { race, member: person.name }) }
    var left = copy standing[race]
    left.retain(person => not declining[race].has(person) and not expected.has(some(person)))
    var piles = [0; 4]
    for vote in votes {
      if vote[race].filter(person => left.has(person)) is [top, ..] { piles[Int(top)] += 1 }
    }

    left.sort_by(person => (-piles[Int(person)], -Int(person)))
    expected.push(left.first())
  }

  three_offices =
    paper_of([letters_of(standing[0]), letters_of(standing[1]), letters_of(standing[2])], "dcba")
  ballots = votes.map(vote => Ballot { rankings: vote.map(it => people(letters_of(it))) })
  expect winners(settle(three_offices, ballots, declined))
    == expected.map(it => it?.name else "-").join("")
}

test "a large club is counted, with 2,000 ballots that rank 20 people for each of 10 offices" {
  set_time_limit(120s)
  (forward, backward) = ("abcdefghijklmnopqrst", "tsrqponmlkjihgfedcba")
  ballots = times(999, [forward[..]; 10]) + times(1_001, [backward[..]; 10])
  expect winners(settle(paper_of([forward[..]; 10], forward), ballots, [])) == "tsrqponmlk"
}

// The server gives up on a request after 10 s, so an election that took longer could never close.
test "an election is counted even if all 1,000 members stand for each of 10 offices" {
  everyone = List.filled_by(1_000, number => number.zero_pad(33))
  crowded = Paper {
    races: List.filled(10, Race { office: "Office", candidates: everyone }),
    tie_order: everyone,
  }

  // Each member votes for themselves, for nobody, or for the last in the tie order.
  rankings = each(
    everyone.map(voter => List.filled(1, copy voter)),
    List.filled(1_000, List<Text>()),
    List.filled(1_000, everyone[990..].reversed()),
  )
  ballots = rankings.map(ranking => Ballot { rankings: List.filled(10, copy ranking) })
  expected = if rankings[0].size == 10 { rankings[0][..] } else { everyone[..10] }
  expect settle(crowded, ballots, []).filter_map(count => count.winner) == expected
}
