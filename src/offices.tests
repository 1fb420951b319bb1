import test_tabs { css }
import server/scenarios { wait }
import ./main { play }
import ./helpers/accounts { new_officer, signed_in }
import ./helpers/club { Club, call_election, office_ids, open_voting, opening, stand }
import ./helpers/pages { move_up }
import ./helpers/spellings { Spelling }

test "an officer lists the offices, puts them in order and removes one" with scenarios, test_tabs {
  play(() => {
    officer = new_officer()
    tab = officer.open_tab("/elections/{call_election(officer, ["Archivist"])}/setup")
    tab.click("Add President")
    tab.type("New office", "Captain")
    tab.click("Add office")
    expect tab.texts(css(".ranked .name")) == ["Archivist", "President", "Captain"]

    tab.type("New office", " captain ")
    tab.click("Add office")
    expect tab.is_visible("That office is already listed.")

    move_up(tab, "President")
    tab.reload()
    expect tab.texts(css(".ranked .name")) == ["President", "Archivist", "Captain"]

    tab.click("Remove Archivist")
    tab.click("Remove")
    expect tab.texts(css(".ranked .name")) == ["President", "Captain"]
    expect tab.texts(css(".ranked .place")) == ["1", "2"]
  })
}

test "an order that's out of date, or repeats an office, is refused" with scenarios {
  play(() => {
    officer = new_officer()
    id = call_election(officer, ["President", "Secretary", "Treasurer"])
    ids = office_ids(officer, id)
    for order in [ids[..2].reversed(), ids[..2] + ids[..1], ids + ids] {
      expect officer.send(Server.offices.reorder(id, Seen.of(ids), order)) fails e
        and e.message.contains("just changed the offices")
    }

    expect office_ids(officer, id) == ids
  })
}

test "a move that arrives late doesn't undo another officer's" with scenarios, test_tabs {
  play(() => {
    officer = new_officer()
    id = call_election(officer, ["Secretary", "President", "Cook", "Captain"])
    slow = officer.open_tab("/elections/{id}/setup")
    quick = signed_in("admin").open_tab("/elections/{id}/setup")
    slow.set_network(:late_request(5s))
    move_up(slow, "Captain")
    move_up(quick, "President")
    slow.set_network(:ok)
    wait(6s)

    quick.reload()
    expect quick.texts(css(".ranked .name")) == ["President", "Secretary", "Cook", "Captain"]
    expect slow.has_text(css("body"), "Someone has just changed the offices.")
  })
}

test "an officer's own moves all count, though the first is still on its way"
    with scenarios, test_tabs {
  set_time_limit(120s)
  play(() => {
    officer = new_officer()
    id = call_election(officer, ["Secretary", "Cook", "President"])
    tab = officer.open_tab("/elections/{id}/setup")
    tab.set_network(each(:late_request(5s), :lost_request(1), :lost_reply(1)))
    move_up(tab, "President")
    tab.set_network(:ok)
    move_up(tab, "President")
    wait(30s)
    tab.reload()
    expect tab.texts(css(".ranked .name")) == ["President", "Secretary", "Cook"]
  })
}

test "an office is added just when its title looks unlike the others" (titles: [Spelling; 12])
    with scenarios {
  play(() => {
    officer = new_officer()
    id = call_election(officer, [])
    var listed = Set<Text>()
    for title in titles {
      status = officer.post_call(Server.offices.add(id, title.typed())).status()
      expect status == if listed.has(title.looks()) { 400 } else { 200 }
      listed.add(title.looks())
    }
  })
}

test "an officer gives an office from 1 to 20 seats, and can change that"
    with scenarios, test_tabs {
  play(() => {
    club = Club.electing([])
    tab = club.officer.open_tab("/elections/{club.id}/setup")
    tab.type("New office", "Trustee")
    for seats in ["0", "21", "2.5"] {
      tab.type("Seats", seats)
      tab.click("Add office")
      expect tab.has_text(css(".new-office"), "whole number") and club.seats().is_empty()
    }

    tab.type("Seats", "3")
    tab.click("Add office")
    tab.type("New office", "Steward")
    tab.click("Add office")
    tab.click("Add President")
    expect tab.texts(css(".seats")) == ["3 seats", "1 seat", "1 seat"]

    tab.click("Change Steward's 1 seat")
    for seats in ["0", "21", "2.5", "20"] {
      expect club.seats() == ["Trustee 3", "Steward 1", "President 1"]
      tab.type("Number of seats", seats)
      tab.click("Save seats")
    }

    expect tab.texts(css(".seats")) == ["3 seats", "20 seats", "1 seat"]
    expect club.open_tab(club.ann).texts(css(".seats")) == ["3 seats", "20 seats"]
  })
}

test "the server refuses any other number of seats, and any change by a member" with scenarios {
  play(() => {
    club = Club.electing(["Trustee"])
    trustee = copy office_ids(club.ann, club.id)[0]
    expect club.ann.send(Server.offices.set_seats(club.id, trustee, Edit.of(1, 2))) fails e
      and e.kind is :forbidden

    for (seats, status) in [("0", 400), ("21", 400), ("2.5", 400), ("20", 200)] {
      adding = `{"id":"ID","title":"Cook","seats":SEATS}`
      changing = `{"id":"ID","office_id":"OFFICE","change":{"was":1,"now":SEATS}}`
      for (route, form) in [("add", adding), ("set_seats", changing)] {
        body = form.replace("SEATS", seats).replace("ID", club.id).replace("OFFICE", trustee)
        expect club.officer.post("/_calls/offices/{route}", body).status() == status
      }
    }

    expect club.seats() == ["Trustee 20", "Cook 20"]
  })
}

test "an officer who hasn't seen a change of seats can neither change them nor open the vote"
    with scenarios, test_tabs {
  play(() => {
    (club, ada) = (Club.electing([]), signed_in("admin"))
    club.officer.send(Server.offices.add(club.id, "Trustee", 3))
    stand(club.ann, club.id, [0])
    (trustee, stale) = (copy office_ids(ada, club.id)[0], opening(club.officer, club.id))
    expect ada.send(Server.offices.set_seats(club.id, trustee, Edit.of(3, 2))) == 2
    expect club.open_tab(club.ann).is_visible("You're standing for Trustee")

    expect club.officer.send(Server.offices.set_seats(club.id, trustee, Edit.of(3, 4))) fails e
      and e.code == "changed_elsewhere"
    expect club.officer.send(stale) fails e and e.code == "changed_elsewhere"
    open_voting(club.officer, club.id)

    tab = club.ann.open_tab("/elections/{club.id}/ballot")
    expect tab.texts(css(".office")) == ["Trustee"] and tab.texts(css(".seats")) == ["2 seats"]
    expect tab.is_visible("Your later choices help to fill the later seats.")
    for officer in [ada, copy club.officer] {
      expect officer.send(Server.offices.set_seats(club.id, trustee, Edit.of(2, 3))) fails e
        and e.message.contains("Voting has already opened")
    }
  })
}
