import test_tabs { BrowserTab, css }
import server/scenarios { wait }
import ./account { signed_in }
import ./club { call_election, new_officer, office_ids }
import ./main { play }
import ./spellings { Spelling }

pub fn move_up(tab: BrowserTab, office: Str) {
  tab.press_in("Move {office}", "space")
  tab.press("up")
  tab.press("space")
}

test "an officer lists the offices, puts them in order and removes one" with scenarios, test_tabs {
  play(() => {
    officer = new_officer()
    tab = officer.open_tab("/elections/{call_election(officer, ["Archivist"])}/setup")
    tab.click("Add President")
    tab.type("New office", "Captain")
    tab.click("Add office")
    expect tab.texts(css(".ranked .name")) == ["Archivist", "President", "Captain"]

    tab.type("New office", " captain ")
    tab.click("Add office")
    expect tab.is_visible("That office is already listed.")

    move_up(tab, "President")
    tab.reload()
    expect tab.texts(css(".ranked .name")) == ["President", "Archivist", "Captain"]

    tab.click("Remove Archivist")
    tab.click("Remove")
    expect tab.texts(css(".ranked .name")) == ["President", "Captain"]
    expect tab.texts(css(".ranked .place")) == ["1", "2"]
  })
}

test "an order that's out of date, or repeats an office, is refused" with scenarios {
  play(() => {
    officer = new_officer()
    id = call_election(officer, ["President", "Secretary", "Treasurer"])
    ids = office_ids(officer, id)
    for order in [ids[..2].reversed(), ids[..2] + ids[..1], ids + ids] {
      expect officer.send(Server.offices.reorder(id, Seen.of(ids), order)) fails e
        and e.message.contains("just changed the offices")
    }

    expect office_ids(officer, id) == ids
  })
}

test "a move that arrives late doesn't undo another officer's" with scenarios, test_tabs {
  play(() => {
    officer = new_officer()
    id = call_election(officer, ["Secretary", "President", "Cook", "Captain"])
    slow = officer.open_tab("/elections/{id}/setup")
    quick = signed_in("admin").open_tab("/elections/{id}/setup")
    slow.set_network(:late_request(5s))
    move_up(slow, "Captain")
    move_up(quick, "President")
    slow.set_network(:ok)
    wait(6s)

    quick.reload()
    expect quick.texts(css(".ranked .name")) == ["President", "Secretary", "Cook", "Captain"]
    expect slow.has_text(css("body"), "Someone has just changed the offices.")
  })
}

test "an officer's own moves all count, though the first is still on its way"
    with scenarios, test_tabs {
  set_time_limit(120s)
  play(() => {
    officer = new_officer()
    id = call_election(officer, ["Secretary", "Cook", "President"])
    tab = officer.open_tab("/elections/{id}/setup")
    tab.set_network(each(:late_request(5s), :lost_request(1), :lost_reply(1)))
    move_up(tab, "President")
    tab.set_network(:ok)
    move_up(tab, "President")
    wait(30s)
    tab.reload()
    expect tab.texts(css(".ranked .name")) == ["President", "Secretary", "Cook"]
  })
}

test "an office is added just when its title looks unlike the others" (titles: [Spelling; 12])
    with scenarios {
  play(() => {
    officer = new_officer()
    id = call_election(officer, [])
    var listed = Set<Text>()
    for title in titles {
      status = officer.post_call(Server.offices.add(id, title.typed())).status()
      expect status == if listed.has(title.looks()) { 400 } else { 200 }
      listed.add(title.looks())
    }
  })
}
