import test_tabs { css, open_tab }
import server/scenarios
import ./account { join_by_form, signed_in }
import ./club { call_election, new_member, new_officer }
import ./main { play }
import ./people { invited }

test "an officer calls elections, and a member sees the newest first" with scenarios, test_tabs {
  play(() => {
    (office, ann) = (signed_in("admin").open_tab("/"), invited("ann").0.open_tab("/"))
    expect ann.is_visible("No elections yet")
    for title in ["Spring election", "Autumn election"] {
      office.visit("/")
      office.click("New election")
      office.type("Title", title)
      office.click("Create election")
    }

    ann.reload()
    expect ann.texts(css(".elections h2")) == ["Autumn election", "Spring election"]
    expect not ann.is_visible("New election")
  })
}

test "an officer renames an election and deletes it, and a member can do neither"
    with scenarios, test_tabs {
  play(() => {
    (officer, ann) = (new_officer(), new_member("Ann"))
    id = call_election(officer, [])
    (office, tab) =
      (officer.open_tab("/elections/{id}/setup"), ann.open_tab("/elections/{id}/setup"))
    expect tab.is_visible("Only a returning officer can set up an election.")
    expect ann.send(Server.elections.delete(id)) fails e and e.kind is :forbidden

    office.type("Title", "By-election")
    office.click("Save details")
    expect ann.send(Server.elections.get(id)).details.title == "By-election"

    office.click("Delete this election")
    office.click("Delete")
    expect office.is_visible("No elections yet")
    expect scenarios.becomes_true(
      15s,
      () => tab.is_visible("That election has been deleted, or never existed."),
    )
  })
}

test "a sign-out clears every tab" with scenarios, test_tabs {
  play(() => {
    tab = open_tab("/")
    join_by_form(tab, "ann")
    open_tab("/").click("Sign out")
    expect tab.is_visible("Sign in") and not tab.is_visible("Sign out")
  })
}
