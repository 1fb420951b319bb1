// Names and titles that are written from right to left.
import calls { Edit }
import test_tabs { BrowserTab, css }
import server/scenarios { TestClient, checkpoint, wait }
import ./main { play }
import ./nominations
import ./offices
import ./seats
import ./helpers/accounts { new_members }
import ./helpers/club { Club, open_voting, stand }

const sarah = "שרה כהן"
const david = "דוד לוי"

test "a recount's arrow points at the new holder, whichever way the names are written"
    with scenarios, test_tabs {
  play(() => {
    office = each("Chair", "יושב ראש")
    (club, members) = (Club.electing([office]), new_members([sarah, david]))
    for member in members { stand(member, club.id, [0]) }
    open_voting(club.officer, club.id)
    for voter in [copy club.ann, copy club.bo, copy club.cy] {
      club.vote(voter, ["{sarah}, {david}"])
    }

    club.close()
    for member in members { member.send(Server.seats.decline(club.id, 0)) }
    tab = club.open_tab(club.ann)
    expect tab.texts(css(".changes li, .changes b")) == ["{office}: {david} → vacant", "vacant"]
    vacant = tab.bounding_box(css(".changes b"))
    tab.click("Recount 1")
    expect tab.texts(css(".changes li, .changes b")) == ["{office}: {sarah} → {david}", david]

    // The two names are about as wide, so David should start about where "vacant" did.
    expect (tab.bounding_box(css(".changes b")).x - vacant.x).abs() < vacant.width / 2.0
  })
}

// Each name and title below has this letter once, at its end, where it is nobody's initial.
const marker = "ץ"

// What comes before that. Most of these could undo an attempt to isolate the name.
table Middle   | typed: Str {
  plain        | " "
  breaking_out | "\u{2069}\u{202e}"
  left_open    | "\u{2067}"
  paragraph    | "\u{2029}"
}

fn markers(text: Str) -> Int { text.split_text(marker).list().size - 1 }

// Gives what isn't in one of Unicode's isolates, each of which may hold just one name or title.
fn outside_isolates(text: Str) -> Text {
  var outside = "", inside = "", depth = 0
  for c in text.chars {
    if c is '\u{2066}'..='\u{2068}' { depth += 1 }
    if c == '\u{2029}' { depth = 0 }
    if depth == 0 { outside.push_char(c) } else { inside.push_char(c) }
    if c == '\u{2069}' and depth > 0 { depth -= 1 }
    if depth == 0 { expect markers(replace(edit inside, "")) <= 1 }
  }

  expect depth == 0
  outside
}

// Only an isolate or a <bdi> has its own direction, and leaves its neighbors where they are.
fn expect_all_isolated(tab: BrowserTab) {
  (page, elements) = (copy tab.texts(css("body"))[0], tab.texts(css("bdi")))
  expect markers(page) > 0
  expect markers(outside_isolates(page)) == elements.sum(markers)
  for text in elements { expect outside_isolates("\u{2068}{text}\u{2069}") == "" }
  expect markers(outside_isolates(tab.title())) == 0
}

// Looks at a screen, and again after each click.
fn look(member: TestClient, address: Str, clicks: [Text] = []) {
  tab = member.open_tab(address)
  expect_all_isolated(tab)
  for target in clicks {
    tab.click(target)
    expect_all_isolated(tab)
  }

  tab.close()
}

test "no screen, refusal or mail has a name or a title that can move what's around it"
    with scenarios, test_tabs {
  set_time_limit(5m)
  play(() => {
    ending: Text = "{Middle.all[each(0..Middle.all.size)].typed}עץ"
    club = Club.electing(["ראש{ending}", "מזכיר{ending}", "גזבר{ending}"])
    (officer, page) = (copy club.officer, "/elections/{club.id}")
    officer.send(Server.offices.add(club.id, "ועד{ending}", 5))
    club.retitle("בחירות{ending}")
    members =
      new_members(["שרה", "דוד", "רות", "אבי", "לאה"].map(it => "{it}{ending}").map(it => it[..]))
    for member in members { stand(member, club.id, [0, 3]) }
    _ = members[0].send(Server.nominations.set_statement(club.id, Edit.of("", "Pick me.")))
    club.set_disabled("member4", true)

    look(officer, "/people")
    look(officer, page)
    look(members[0], page)
    look(officer, "{page}/setup", [
      css("li:first-child .seats"),
      "Cancel",
      css("li:first-child [aria-label^=Remove]"),
      "Cancel",
      "Delete this election",
    ])

    since = checkpoint()
    open_voting(officer, club.id)
    look(club.ann, "/")
    look(club.ann, "{page}/ballot", [css("#race-0 .choice:first-child"), "Cast my ballot"])
    expect club.set_disabled("Ann", true) fails e
      and markers(e.message) == 1
      and markers(outside_isolates(e.message)) == 0

    // Three ballots elect Sarah, and a tie of one vote each then withholds the later seats.
    sarahs: Text = "שרה{ending}"
    club.vote(club.ann, [sarahs, "", "", "דוד{ending}"])
    club.vote(club.bo, [sarahs, "", "", "רות{ending}"])
    club.vote(club.cy, [sarahs, "", "", ""])
    wait(10s)  // for the mail about voting
    club.close()
    look(members[0], page, ["Accept", "Cancel", "Decline", "Decline and recount"])
    wait(10s)
    mail = since.outgoing_calls("MAIL")
    expect mail.any(sent => markers(sent.body) == 2)
    for sent in mail { expect markers(outside_isolates(sent.body)) == 0 }

    wait(169h)
    later = club.signed_in_again()
    by = later.call_by_election()
    look(later.ann, page)
    look(later.officer, "/elections/{by.id}/setup")
    look(later.ann, "/elections/{by.id}")
  })
}
