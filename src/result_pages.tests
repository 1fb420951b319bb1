// These read back what the page shows of a count, against answers that were worked out by hand.
import test_tabs { BrowserTab, css }
import server/scenarios { becomes_true }
import ./main { play }
import ./seats
import ./helpers/club { Club, tie_order }
import ./helpers/pages { move_up }

fn width_of(tab: BrowserTab, selector: Str) -> Text {
  tab.attribute(css(selector), "style") else ""
}

test "everyone sees who won, each count, and where votes were passed on" with scenarios, test_tabs {
  play(() => {
    club = Club.voted()
    (office, tab) = (club.open_tab(club.officer), club.open_tab(club.bo))
    expect tab.is_visible("7 ballots cast so far.") and not tab.is_visible("Close voting")
    office.click("Close voting")
    office.click("Count the ballots")

    expect becomes_true(15s, () => tab.texts(css(".holder")) == ["Ann", "Cy", "Vacant"])
    expect tab.has_text(css(".counted"), "7 ballots")
    expect tab.texts(css(".score .name")) == ["Ann", "Bo", "Cy", "Bo"]
    expect tab.texts(css(".winner .name")) == ["Ann", "Cy"]
    expect tab.texts(css(".votes")) == ["4 votes", "2 votes", "4 votes", "2 votes"]
    expect tab.texts(css(".figures small")) == ["includes 3 passed on"]
    expect width_of(tab, "#race-1 .winner .own").contains(" 14.2%")
    expect width_of(tab, "#race-1 .winner .passed").contains(" 42.8%")
    expect tab.texts(css("#race-1 .remarks li"))
      == ["Ann won President, and so left this race.", "1 ballot ranked nobody who was available."]
    expect tab.texts(css("#race-2 .remarks li")) == [
      "Ann won President, and so left this race.",
      "Cy won Secretary, and so left this race.",
      "Nobody is left, so this office is vacant.",
    ]
  })
}

test "a tie goes by the order that was on show before anyone voted" with scenarios, test_tabs {
  play(() => {
    club = Club.voting()
    rivals = tie_order(club.cy, club.id).filter(name => name != "Cy")
    club.vote(club.ann, ["Ann", "", ""])
    club.vote(club.bo, ["Bo", "", ""])
    club.cast_two_blanks()
    club.close()

    tab = club.open_tab(club.cy)
    expect tab.texts(css("#race-0 .winner .name")) == rivals[..1]
    expect tab.texts(css("#race-0 .remarks li")) == [
      "{rivals[0]} and {rivals[1]} tied, and {rivals[0]} is higher in the tie order.",
      "2 ballots ranked nobody who was available.",
    ]
  })
}

test "the order that a voter leaves on the page is the one that's counted"
    with scenarios, test_tabs {
  play(() => {
    club = Club.voting()
    (tab, late) = (
      club.cy.open_tab("/elections/{club.id}/ballot"),
      club.bo.open_tab("/elections/{club.id}/ballot"),
    )
    tab.click("Rank Bo for President")
    for name in ["Bo", "Ann", "Cy"] { tab.click("Rank {name} for Secretary") }
    move_up(tab, "Cy")
    tab.click("Rank Ann for Treasurer")
    tab.click("Cast my ballot")
    expect tab.is_visible("You've voted")

    club.cast_two_blanks()
    club.close()
    expect becomes_true(15s, () => tab.texts(css(".holder")) == ["Bo", "Cy", "Ann"])
    expect tab.texts(css(".winner .votes")) == ["1 vote", "1 vote", "1 vote"]
    expect becomes_true(15s, () => late.is_visible("Voting has closed."))
  })
}

test "each recount says what it changed, and the earlier counts stay on show"
    with scenarios, test_tabs {
  play(() => {
    club = Club.counted()
    tab = club.open_tab(club.officer)
    for race in 0..3 { club.ann.send(Server.seats.decline(club.id, race)) }
    expect becomes_true(15s, () => tab.is_visible("Ann declined Treasurer"))
    expect tab.texts(css(".changes li")) == ["Treasurer: Ann → vacant"]
    expect not tab.is_visible("Replaced by a recount")

    tab.click("Recount 1")
    expect tab.is_visible("Ann declined President") and tab.is_visible("Replaced by a recount")
    expect tab.texts(css(".changes li"))
      == ["President: Ann → Bo", "Secretary: Cy → Ann", "Treasurer: vacant → Cy"]

    tab.click("First count")
    expect tab.texts(css(".winner .name")) == ["Ann", "Cy"]
    expect tab.texts(css(".holder")) == ["Bo", "Cy", "Vacant"]
  })
}
