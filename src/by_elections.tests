// Calling a by-election, and running it. Each answer was worked out by hand.
import calls { Edit, Seen }
import tasks
import test_tabs { css }
import server/scenarios { TestClient, checkpoint, kill, move_clock, start, wait }
import ./elections
import ./main { play }
import ./nominations
import ./offices
import ./rolls
import ./seats
import ./helpers/accounts { new_member, signed_in }
import ./helpers/clock { march, skip_to }
import ./helpers/club { Club, call_election, office_ids, open_voting, stand }
import ./helpers/inboxes { news_for }
import ./helpers/pages { committee, shown }

const button = "Call a by-election"

fn has_button(club: Club, member: TestClient) -> Bool {
  tab = club.open_tab(member)
  expect tab.texts(css("h1")) == [club.summary().details.title]
  is_shown = tab.is_visible(button)
  tab.close()
  is_shown
}

// They have no button, and their call is refused with this message.
fn expect_no_call(club: Club, member: TestClient, why: Str) {
  expect not has_button(club, member)
  expect member.send(Server.by_elections.call(club.id)) fails e and e.message == why
}

const not_final = "A by-election can only be called once the result is final."

test "once a result is final, an officer calls a by-election for just its vacant seats"
    with scenarios, test_tabs {
  play(() => {
    var club = Club.counted_with_vacancies()
    ends = club.time_limit(3)
    expect march("08T12:00") <= ends < march("08T12:00") + 1s
    skip_to(march("08T11:59"))
    club = club.signed_in_again()
    expect_no_call(club, club.officer, not_final)

    skip_to(ends)
    tab = club.open_tab(club.officer)
    expect not has_button(club, club.ann)
    expect club.ann.send(Server.by_elections.call(club.id)) fails e and e.kind is :forbidden

    tab.click(button)
    expect tab.texts(css("h1")) == ["By-election: Committee 2027"]
    expect tab.texts(css("[aria-current=step]")) == ["Nominations"]
    expect tab.texts(css(".office, .seats")) == ["Treasurer", "Trustee", "2 seats"]
    expect tab.texts(css("article p")) == ["Nobody is standing.", "Nobody is standing."]
    expect_links(club, "By-election: Committee 2027")
  })
}

// A member follows the link to the by-election, and then the one back.
fn expect_links(first: Club, title: Str) {
  tab = first.open_tab(first.ann)
  tab.click(title)
  expect tab.texts(css("h1")) == [title]
  tab.click("Committee 2027")
  expect tab.address() == "/elections/{first.id}"
  tab.close()
}

test "a by-election can be retitled, but its offices and their seats can't be changed"
    with scenarios, test_tabs {
  play(() => {
    first = Club.final_with_vacancies()
    by = first.call_by_election()
    ids = office_ids(by.officer, by.id)
    replies = [
      by.officer.post_call(Server.offices.add(by.id, "Steward")),
      by.officer.post_call(Server.offices.remove(by.id, ids[0])),
      by.officer.post_call(Server.offices.reorder(by.id, Seen.of(ids), ids.reversed())),
      by.officer.post_call(Server.offices.set_seats(by.id, ids[1], Edit.of(2, 1))),
      by.officer.post_call(Server.offices.set_seats(by.id, ids[1], Edit.of(2, 3))),
    ]
    for reply in replies {
      expect reply.status() == 400 and reply.contains("for just the vacant seats")
    }

    tab = by.officer.open_tab("/elections/{by.id}/setup")
    expect tab.texts(css(".ranked .name, .seats")) == ["Treasurer", "1 seat", "Trustee", "2 seats"]
    expect tab.count(css(".ranked button")) == 0 and not tab.is_visible("Add office")
    tab.type("Title", "Spring by-election")
    tab.click("Save details")
    expect_links(first, "Spring by-election")
    expect by.seats() == ["Treasurer 1", "Trustee 2"]
  })
}

const under_way = "A by-election is already under way."

test "no other is called while one is taking nominations, is voting or awaits an answer"
    with scenarios, test_tabs {
  play(() => {
    (first, ada) = (Club.final_with_vacancies(), signed_in("admin"))
    by = first.call_by_election()
    expect_no_call(first, ada, under_way)
    stand(by.cy, by.id, [0])
    open_voting(by.officer, by.id)
    expect_no_call(first, ada, under_way)
    by.vote(by.ann, ["Cy", ""])
    by.cast_two_blanks()
    by.close()
    expect_no_call(first, ada, under_way)
    by.cy.send(Server.seats.accept(by.id, 0))
    expect first.call_by_election().seats() == ["Trustee 2"]
  })
}

test "an election that is taking nominations, is voting or wasn't counted has no by-election"
    with scenarios, test_tabs {
  play(() => {
    club = Club.electing(["Chair", "Steward"])
    stand(club.ann, club.id, [0])
    expect_no_call(club, club.officer, not_final)
    open_voting(club.officer, club.id)
    expect_no_call(club, club.officer, not_final)
    club.close()
    expect_no_call(club, club.officer, not_final)
    expect club.officer.send(Server.by_elections.call("gone")) fails e and e.kind is :not_found
  })
}

test "a by-election's title is cut to 80 characters" with scenarios {
  play(() => {
    club = Club.electing(["Chair", "Steward"])
    club.retitle("é".repeat(80))
    stand(club.ann, club.id, [0])
    open_voting(club.officer, club.id)
    club.vote(club.ann, ["Ann", ""])
    club.cast_two_blanks()
    club.close()
    club.ann.send(Server.seats.accept(club.id, 0))
    expect club.call_by_election().summary().details.title == "By-election: " + "é".repeat(67)
  })
}

const as_first_elected = "Chair / Ann / Accepted / Treasurer / Vacant / Secretary / Bo / Accepted / Trustee / Eve / Kept, with no answer / 2 seats vacant"

// Fay has been admitted since the first election. Cy and Dee stand for both offices.
fn vote_in_spring(by: Club) {
  fay = new_member("Fay")
  for member in [copy by.cy, signed_in("Dee")] { stand(member, by.id, [0, 1]) }
  open_voting(by.officer, by.id)
  for voter in [copy by.ann, copy by.bo, fay] { by.vote(voter, ["Cy, Dee", "Cy, Dee"]) }
  for voter in [copy by.officer, signed_in("Eve")] { by.vote(voter, ["Dee", "Dee"]) }
  wait(10s)  // for the mail about voting
}

test "a by-election runs as an election does, and its winners join the committee once it's final"
    with scenarios, test_tabs {
  play(() => {
    first = Club.final_with_vacancies()
    (counts, by, since) = (first.results(), first.call_by_election(), checkpoint())
    vote_in_spring(by)
    has_fay = [by.id, first.id].map(id => by.ann.send(Server.rolls.names(id))?.has("Fay"))
    expect has_fay == [some(true), some(false)]

    by.close()
    expect shown(by, ".holder") == ["Cy", "Dee", "1 seat vacant"]
    expect shown(by, ".votes") == ["3 votes", "2 votes", "5 votes"]
    expect shown(by, ".figures small") == ["includes 3 passed on"]
    expect news_for("Cy", since) == [
      "By-election: Committee 2027: you can now cast your ballot.",
      "By-election: Committee 2027: you've been elected Treasurer.",
    ]

    by.cy.send(Server.seats.decline(by.id, 0))
    expect by.winners() == ["Dee", "Cy"] and shown(by, ".votes") == ["5 votes", "3 votes"]
    signed_in("Dee").send(Server.seats.accept(by.id, 0))
    expect committee(first) == as_first_elected

    by.cy.send(Server.seats.accept(by.id, 1))
    expect committee(first) == with_trustees("1 seat vacant")
    expect committee(by) == "Treasurer / Dee / Accepted / Trustee / Cy / Accepted / 1 seat vacant"
    expect first.is_final() and first.results() == counts and counts.earlier.is_empty()
    expect shown(first, ".votes") == ["3 votes", "3 votes", "3 votes"]
    expect has_button(first, first.officer)
    expect_no_call(
      by,
      by.officer,
      "This is a by-election. Call another from the first election's page.",
    )
  })
}

// The committee after the spring by-election, given its last Trustee's seat.
fn with_trustees(last: Str) -> Text {
  "Chair / Ann / Accepted / Treasurer / Dee / By-election / Accepted / Secretary / Bo / Accepted / Trustee / Cy / By-election / Accepted / Eve / Kept, with no answer / {last}"
}

// Gives the first election. Cy declined Treasurer, and one Trustee's seat is still vacant.
fn after_spring() -> Club {
  first = Club.final_with_vacancies()
  by = first.call_by_election()
  by.retitle("Spring by-election")
  vote_in_spring(by)
  by.close()
  by.cy.send(Server.seats.decline(by.id, 0))
  signed_in("Dee").send(Server.seats.accept(by.id, 0))
  by.cy.send(Server.seats.accept(by.id, 1))
  first
}

test "when two officers call a by-election at once, just one is made" with scenarios {
  play(() => {
    first = after_spring()
    call = Server.by_elections.call(first.id)
    requests = [first.officer.new_call(call), signed_in("admin").new_call(call)]
    simulate(only: [], () => {
      expect tasks.map_index(2, i => requests[i].send().status()).sorted() == [200, 400]
    })

    listed = first.ann.send(Server.elections.list())
    expect listed.size == 3 and Club { ..first, id: listed[0].election.id }.seats() == ["Trustee 1"]
  })
}

test "another can be called after one is deleted or isn't counted, until no seat is vacant"
    with scenarios, test_tabs {
  set_time_limit(120s)
  play(() => {
    (first, fay) = (after_spring(), signed_in("Fay"))
    deleted = first.call_by_election()
    expect shown(first, ".by-elections a") == ["Spring by-election", "By-election: Committee 2027"]
    first.officer.send(Server.elections.delete(deleted.id))
    expect shown(first, ".by-elections a") == ["Spring by-election"]

    uncounted = first.call_by_election()
    stand(fay, uncounted.id, [0])
    open_voting(first.officer, uncounted.id)
    uncounted.cast_two_blanks()
    uncounted.close()
    expect shown(first, ".by-elections .badge") == ["Final result", "Not counted"]
    expect committee(first) == with_trustees("1 seat vacant") and has_button(first, first.officer)

    last = first.call_by_election()
    stand(fay, last.id, [0])
    open_voting(first.officer, last.id)
    for voter in [copy first.ann, copy first.bo, fay] { last.vote(voter, ["Fay"]) }
    last.close()
    ends = last.time_limit(0)
    expect ends == last.results().latest.at + 168h
    skip_to(ends - 1m)
    later = first.signed_in_again()
    expect committee(later) == with_trustees("1 seat vacant")

    skip_to(ends)
    for _ in 0..2 {
      expect committee(later) == with_trustees("Fay / By-election / Kept, with no answer")
      expect_no_call(later, later.officer, "No seat is vacant.")
      kill()
      start([])
    }
  })
}

// Gives the status of a try at standing for each office.
fn try_standing(by: Club, name: Str) -> List<Int> {
  member = signed_in(name)
  office_ids(member, by.id)
    .map(office => member.post_call(Server.nominations.set_standing(by.id, office, true)).status())
}

test "nobody who is on the committee can stand in its by-election" with scenarios, test_tabs {
  play(() => {
    first = after_spring()
    by = first.call_by_election()
    for name in ["Ann", "Eve", "Dee", "Cy"] { expect try_standing(by, name) == [403] }
    expect try_standing(by, "Fay") == [200]

    tab = by.open_tab(by.ann)
    expect tab.is_visible("You already have a seat on this committee")
    expect not tab.is_visible("Stand for Trustee")
      and tab.texts(css(".candidates .name")) == ["Fay"]
    expect try_standing(Club { ..first, id: call_election(first.officer, ["Chair"]) }, "Ann")
      == [200]
  })
}

test "someone who declined an office can stand in a by-election for the others only"
    with scenarios, test_tabs {
  play(() => {
    first = Club.counted_with_vacancies()
    signed_in("Eve").send(Server.seats.decline(first.id, 3))
    by = first.call_by_election()
    expect by.seats() == ["Treasurer 1", "Trustee 3"]
    tab = by.open_tab(signed_in("Eve"))
    expect tab.is_visible("Stand for Treasurer") and not tab.is_visible("Stand for Trustee")
    expect tab.has_text(css("#race-1"), "You declined this office")
    expect try_standing(by, "Eve") == [200, 403]

    // If Eve takes the office that Cy declines, Trustee has its position in the next by-election.
    stand(by.cy, by.id, [0])
    open_voting(by.officer, by.id)
    by.vote(by.ann, ["Cy", ""])
    by.cast_two_blanks()
    by.close()
    by.cy.send(Server.seats.decline(by.id, 0))
    is_filled = each(true, false)
    signed_in("Eve")
      .send(if is_filled { Server.seats.accept(by.id, 0) } else { Server.seats.decline(by.id, 0) })
    next = first.call_by_election()
    expect try_standing(next, "Cy") == if is_filled { [200] } else { [403, 200] }
    expect try_standing(next, "Eve").all(status => status == 403)
  })
}

test "setting the clock back can't change a result that a by-election has followed" with scenarios {
  play(() => {
    var first = Club.final_with_vacancies()
    by = first.call_by_election()
    stand(by.cy, by.id, [0])
    open_voting(by.officer, by.id)
    by.vote(by.ann, ["Cy", ""])
    by.cast_two_blanks()
    by.close()
    skip_to(by.time_limit(0))
    first = first.signed_in_again()
    _ = first.call_by_election()

    move_clock(-169h)
    for (name, id, race) in [("Eve", first.id, Size(3)), ("Cy", by.id, Size(0))] {
      reply = signed_in(name).post_call(Server.seats.decline(id, race))
      expect reply.status() == 409 and reply.contains("A by-election has been called since")
    }
  })
}
