import test_tabs { css }
import server/scenarios { becomes_true, stored_rows }
import ./elections
import ./main { play }
import ./offices
import ./helpers/accounts { new_member, new_members, new_officer }
import ./helpers/club { Club, call_election, office_ids, stand }
import ./helpers/spellings { Spelling }

test "a member stands for several offices, says why, and withdraws from one"
    with scenarios, test_tabs {
  play(() => {
    id = call_election(new_officer(), ["President", "Secretary", "Treasurer"])
    (zoe, ann) = (new_member("Zoe"), new_member("Ann"))
    stand(zoe, id, [0])
    (tab, watching) = (ann.open_tab("/elections/{id}"), zoe.open_tab("/elections/{id}"))
    for office in ["Treasurer", "Secretary", "President"] { tab.click("Stand for {office}") }
    tab.click("Withdraw from Secretary")
    expect tab.is_visible("You're standing for President and Treasurer")
    tab.type("Your statement", "More cake.")
    tab.click("Save statement")

    expect becomes_true(15s, () => watching.is_visible("More cake."))
    expect watching.texts(css(".statements .name")) == ["Ann"]
    expect watching.texts(css("#race-0 .name")) == ["Ann", "Zoe"]
    expect watching.has_text(css("#race-1"), "Nobody is standing.")
    expect watching.texts(css("#race-2 .name")) == ["Ann"]
    expect watching.is_visible("You're standing for President")
  })
}

test "a statement has up to 500 characters, and is kept while its member isn't standing"
    with scenarios, test_tabs {
  play(() => {
    (club, longest) = (Club.electing(["Chair"]), "é".repeat(500))
    tab = club.open_tab(club.ann)
    tab.click("Stand for Chair")
    for statement in [copy longest, "{longest}é"] {
      tab.type("Your statement", statement)
      tab.click("Save statement")
      expect tab.is_visible("Keep this to 500 characters.") == (statement != longest)
      expect tab.texts(css(".statements p")) == [longest]
    }

    tab.click("Withdraw from Chair")
    expect tab.count(css(".statements")) == 0
    tab.click("Stand for Chair")
    expect tab.texts(css(".statements p")) == [longest]
  })
}

test "nominations go with their office, or their election" with scenarios {
  play(() => {
    (officer, ann) = (new_officer(), new_member("Ann"))
    id = call_election(officer, ["President"])
    president = copy office_ids(ann, id)[0]
    stand(ann, id, [0])
    officer.send(Server.offices.remove(id, president))
    officer.send(Server.offices.add(id, "President"))
    expect ann.send(Server.nominations.slate(id)) == Slate {
      is_published: false,
      races: [Race { office: "President", candidates: [] }],
      candidates: [],
      left_off: [],
      mine: none,
      bars: [],
    }

    expect ann.send(Server.nominations.set_standing(id, president, true)) fails e
      and e.message.contains("has been removed")

    officer.send(Server.elections.delete(id))
    expect stored_rows("nominations").is_empty()
  })
}

// Has each of them stand, in order of joining, and gives the name that voters see for each.
fn shown_names(names: [Text]) -> List<Text> {
  election = Election {
    title: "Board",
    note: "",
    offices: [Office { id: "chair", title: "Chair" }],
  }

  var db = State {}
  for number, name in names {
    member = number.zero_pad(3)
    db.names.put(member, name)
    db.nominations.put(("board", member), Nomination { offices: ["chair"] })
  }

  candidates(db, "board", election).sorted_by(it => it.id).map(it => it.name.value.shown)
}

test "candidates who share a name are numbered" {
  expect shown_names(["Sam Lee", "Ann", "sam lee"]) == ["Sam Lee (1)", "Ann", "sam lee (2)"]
}

test "a space that can't be seen doesn't get a candidate out of being numbered" {
  expect shown_names(["Sam Lee", "Sam  Lee"]) == ["Sam Lee (1)", "Sam  Lee (2)"]
}

test "a candidate can't take another's number by putting it in their name" {
  expect shown_names(["Sam Lee", "Sam Lee", "Sam Lee (2)"])
    == ["Sam Lee (1)", "Sam Lee (2)", "Sam Lee (2) (3)"]
}

test "each candidate is shown under their own name, and no two look alike" (names: List<Spelling>) {
  var looks = Set<Text>()
  for position, shown in shown_names(names.map(name => name.typed())) {
    number = shown.strip_prefix(names[position].typed()) else panic("that isn't their name")
    looks.add("{names[position].looks()}{number}")
  }

  expect looks.size == names.size
}

// The other tests read a reply by its type, and so wouldn't notice if its fields moved.
test "a reply has a candidate's name and plain name beside their other fields" with scenarios {
  play(() => {
    club = Club.electing(["Chair"])
    for sam in new_members(["Sam Lee", "Sam Lee"]) { stand(sam, club.id, [0]) }
    reply = club.ann.post_call(Server.nominations.slate(club.id))
    expect reply.contains(`"name":"Sam Lee (2)","plain_name":"Sam Lee","statement":""`)
  })
}
