// one_seat_data/ is what a scene saved on 2027-03-01, before an office could have several seats. In
// each of its three elections, Ann and Bo stand for Chair, and Bo and Cy for Trustee. Every ballot
// ranks them in that order.
// - The first is taking nominations.
// - The second is open, and Ann and Bo have voted.
// - The third also has a Steward, for which nobody stood. Three ballots were counted at 10:00. At
//   12:00 Ann declined Chair, and Bo accepted it.
import test_tabs { css }
import server/scenarios
import ./older_data { play_saved }
import ./seats
import ./silence { shown }

const saved = embed "one_seat_data/"

test "a saved election that's taking nominations still has them" with scenarios, test_tabs {
  play_saved(saved, clubs => {
    club = clubs[0]
    expect shown(club, ".office") == ["Chair", "Trustee"]
    expect shown(club, ".candidates .name") == ["Ann", "Bo", "Bo", "Cy"]
  })
}

test "a saved election that's open takes a third ballot, and fills one seat in each office"
    with scenarios, test_tabs {
  play_saved(saved, clubs => {
    club = clubs[1]
    club.vote(club.cy, ["Bo", "Cy"])
    club.close()
    expect club.winners() == ["Ann", "Bo"]
    expect shown(club, ".votes") == ["2 votes", "1 vote", "2 votes", "1 vote"]
  })
}

test "a saved result keeps its counts, its answers and its time limit" with scenarios, test_tabs {
  play_saved(saved, clubs => {
    club = clubs[2]
    expect shown(club, ".limit") == ["Has until Mar 8, 2027, 12:00 PM"]
    tab = club.open_tab(club.ann)
    expect tab.texts(css(".holder")) == ["Bo", "Cy", "Vacant"]
    expect tab.texts(css(".committee .badge")) == ["Accepted", "Yet to answer"]
    expect tab.texts(css(".changes li")) == ["Chair: Ann → Bo", "Trustee: Bo → Cy"]
    expect tab.texts(css(".votes")) == ["3 votes", "3 votes"]
    expect tab.texts(css(".figures small")) == ["includes 3 passed on", "includes 3 passed on"]
    expect tab.texts(css(".remarks li")) == [
      "Ann declined this seat.",
      "Bo won Chair, and so left this race.",
      "Nobody stood, so this office is vacant.",
    ]

    tab.click("First count")
    expect tab.texts(css(".score .name")) == ["Ann", "Bo", "Bo", "Cy"]
    expect tab.texts(css(".votes")) == ["3 votes", "0 votes", "3 votes", "0 votes"]

    club.cy.send(Server.seats.decline(club.id, 1))
    expect club.winners() == ["Bo", "Vacant", "Vacant"]
  })
}
