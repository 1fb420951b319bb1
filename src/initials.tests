// The circle beside a name has its initials.
import calls { Edit }
import test_tabs { css }
import server/scenarios { TestClient }
import ./main { play }
import ./nominations
import ./offices
import ./seats
import ./helpers/accounts { new_members }
import ./helpers/club { Club, open_voting, stand }
import ./helpers/pages { committee, shown }

test "a namesake's number isn't among their initials" with scenarios, test_tabs {
  play(() => {
    (club, members) = (Club.electing([]), new_members(["Sam", "Sam", "Sam Lee", "Sam Lee"]))
    club.officer.send(Server.offices.add(club.id, "Trustee", 4))
    for member in members { stand(member, club.id, [0]) }
    names: List<Text> = ["Sam (1)", "Sam (2)", "Sam Lee (1)", "Sam Lee (2)"]
    initials: List<Text> = ["S", "S", "SL", "SL"]
    before = club.open_tab(club.ann)
    expect before.texts(css(".candidates .name")) == names
    expect before.texts(css(".candidates .avatar")) == initials

    open_voting(club.officer, club.id)
    for voter in members { club.vote(voter, [names.join(", ")]) }
    club.close()
    after = club.open_tab(club.ann)
    expect after.texts(css(".holder")) == names and after.texts(css(".portrait")) == initials
    after.click(css("summary", showing: "Seat 1"))
    expect after.texts(css(".score .name")).sorted() == names
    expect after.texts(css(".score .avatar")).sorted() == initials
  })
}

// The last has a number of its own, which only looks like a namesake's.
table Name  | typed: Str {
  one_word  | "Sam"
  two_words | "Sam Lee"
  three     | "Sam de Lee"
  accented  | "Émile"
  bracketed | "Sam (2)"
}

// Gives the initials in each one's own header, by the name that they're standing under.
fn stand_all(club: Club, members: [TestClient]) -> Map<Text, Text> {
  for member in members {
    stand(member, club.id, [0])
    _ = member.send(Server.nominations.set_statement(club.id, Edit.of("", "Pick me.")))
  }

  Map.of(members, member => {
    (own, tab) = (member.send(Server.nominations.slate(club.id)).mine, member.open_tab("/account"))
    (own?.name.value.shown else panic("they stood"), copy tab.texts(css("header .avatar"))[0])
  })
}

// The one vote leaves the second winner among those whose figures are withheld.
fn elect(club: Club, members: [TestClient], first_choice: Str) {
  open_voting(club.officer, club.id)
  club.vote(club.ann, [first_choice])
  club.cast_two_blanks()
  club.close()
  for member in members { _ = member.post_call(Server.seats.accept(club.id, 0)) }
}

fn expect_circles(club: Club, initials: Map<Text, Text>) {
  tab = club.open_tab(club.ann)
  names = tab.texts(css("main .person .name, .committee :not(.vacant) > .holder"))
  expect not names.is_empty()
  expect tab.texts(css("main .avatar")) == names.filter_map(name => initials.get(name))
}

test "wherever a candidate has a circle, it's the one in their own header" (
  names: [Name; 4],
  has_one_seat: Bool,
) with scenarios, test_tabs {
  set_time_limit(5m)
  play(() => {
    (club, members) = (Club.electing([]), new_members(names.map(name => name.typed)))
    club.officer.send(Server.offices.add(club.id, "Trustee", if has_one_seat { 1 } else { 4 }))
    var initials = stand_all(club, members[..2])
    expect_circles(club, initials)
    elect(club, members[..2], initials.keys()[0])
    expect_circles(club, initials)
    if has_one_seat { return }

    by = club.call_by_election()
    later = stand_all(by, members[2..])
    elect(by, members[2..], later.keys()[0])
    for name, circle in later {
      if initials.get_or_insert(name, circle) != circle { return }  // "Sam (2)" is two people.
    }

    expect_circles(club, initials)
  })
}

test "namesakes are numbered only if both stand in one election, and an accent tells names apart"
    with scenarios, test_tabs {
  play(() => {
    (club, members) = (Club.electing([]), new_members(["Sam Lee", "Émile", "Emile", "Sam Lee"]))
    club.officer.send(Server.offices.add(club.id, "Trustee", 4))
    for member in members[1..] { stand(member, club.id, [0]) }
    expect shown(club, ".candidates .name") == ["Émile", "Emile", "Sam Lee"]
    elect(club, members[1..], "Emile")

    by = club.call_by_election()
    stand(members[0], by.id, [0])
    elect(by, members[..1], "Sam Lee")
    expect committee(club)
      == "Trustee / Émile / Accepted / Emile / Accepted / Sam Lee / Accepted / Sam Lee / By-election / Accepted"
    expect shown(club, ".portrait") == ["É", "E", "SL", "SL"]
  })
}
