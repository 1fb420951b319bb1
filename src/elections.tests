import test_tabs { css, open_tab }
import server/scenarios
import ./main { play }
import ./seats
import ./helpers/accounts { invited, join_by_form, new_member, new_officer, signed_in }
import ./helpers/club { Club, call_election, open_voting }
import ./helpers/pages { listing }

test "an officer calls elections, and a member sees the newest first" with scenarios, test_tabs {
  play(() => {
    (office, ann) = (signed_in("admin").open_tab("/"), invited("ann").0.open_tab("/"))
    expect ann.is_visible("No elections yet")
    for title in ["Spring election", "Autumn election"] {
      office.visit("/")
      office.click("New election")
      office.type("Title", title)
      office.click("Create election")
    }

    ann.reload()
    expect ann.texts(css(".elections h2")) == ["Autumn election", "Spring election"]
    expect not ann.is_visible("New election")
  })
}

test "an officer renames an election and deletes it, and a member can do neither"
    with scenarios, test_tabs {
  play(() => {
    (officer, ann) = (new_officer(), new_member("Ann"))
    id = call_election(officer, [])
    (office, tab) =
      (officer.open_tab("/elections/{id}/setup"), ann.open_tab("/elections/{id}/setup"))
    expect tab.is_visible("Only a returning officer can set up an election.")
    expect ann.send(Server.elections.delete(id)) fails e and e.kind is :forbidden

    office.type("Title", "By-election")
    office.click("Save details")
    expect ann.send(Server.elections.get(id)).details.title == "By-election"

    office.click("Delete this election")
    office.click("Delete")
    expect office.is_visible("No elections yet")
    expect scenarios.becomes_true(
      15s,
      () => tab.is_visible("That election has been deleted, or never existed."),
    )
  })
}

test "the list tells each member what an election needs of them" with scenarios, test_tabs {
  play(() => {
    club = Club.nominating()
    (ann, bo) = (club.ann.open_tab("/"), club.bo.open_tab("/"))
    expect ann.is_visible("President · Secretary · Treasurer")
    expect listing(ann) == ["Nominations open", "See who's standing"]

    open_voting(club.officer, club.id)
    club.vote(club.ann, ["Ann", "Cy", ""])
    expect listing(ann) == ["Voting open", "You've voted"]
    expect listing(bo) == ["Voting open", "Vote now"]

    club.cast_two_blanks()
    club.close()
    expect listing(ann) == ["Provisional result", "Accept or decline your seat"]
    expect listing(bo) == ["Provisional result", "See the counts"]

    club.ann.send(Server.seats.accept(club.id, 0))
    club.cy.send(Server.seats.accept(club.id, 1))
    expect listing(ann) == ["Final result", "See the counts"]
  })
}

test "a sign-out clears every tab" with scenarios, test_tabs {
  play(() => {
    tab = open_tab("/")
    join_by_form(tab, "ann")
    open_tab("/").click("Sign out")
    expect tab.is_visible("Sign in") and not tab.is_visible("Sign out")
  })
}
