// before_several_seats/ is what a scene saved on 2027-03-01, before an office could have several
// seats. In each of its three elections, Ann and Bo stand for Chair, and Bo and Cy for Trustee.
// Every ballot ranks them in that order.
// - The first is taking nominations.
// - The second is open, and Ann and Bo have voted.
// - The third also has a Steward, for which nobody stood. Three ballots were counted at 10:00. At
//   12:00 Ann declined Chair, and Bo accepted it.
import calls { Edit }
import test_tabs { css }
import server/scenarios
import ../helpers/club { office_ids, open_voting, stand }
import ../helpers/pages { shown }
import ../helpers/saved_data { play_saved }
import ../offices
import ../seats

const saved = embed "before_several_seats/"

test "a saved election that's taking nominations still has them, and can be given more seats"
    with scenarios, test_tabs {
  play_saved(saved, clubs => {
    club = clubs[0]
    expect shown(club, ".office") == ["Chair", "Trustee"]
    expect shown(club, ".candidates .name") == ["Ann", "Bo", "Bo", "Cy"]
    expect shown(club, ".seats").is_empty()

    trustee = copy office_ids(club.officer, club.id)[1]
    expect club.officer.send(Server.offices.set_seats(club.id, trustee, Edit.of(1, 3))) == 3
    stand(club.officer, club.id, [1])
    open_voting(club.officer, club.id)
    club.vote(club.ann, ["Ann", "Olive"])
    club.cast_two_blanks()
    club.close()

    // Olive joined first and won first, so only her name puts her last.
    expect club.winners() == ["Ann", "Bo, Cy, Olive"]
  })
}

test "a saved election that's open takes a third ballot, and fills one seat in each office"
    with scenarios, test_tabs {
  play_saved(saved, clubs => {
    club = clubs[1]
    club.vote(club.cy, ["Bo", "Cy"])
    club.close()
    expect club.winners() == ["Ann", "Bo"]
    expect shown(club, ".votes") == ["2 votes", "1 vote", "2 votes", "1 vote"]
  })
}

test "a saved result keeps its counts, its answers and its time limit" with scenarios, test_tabs {
  play_saved(saved, clubs => {
    club = clubs[2]
    expect shown(club, ".limit") == ["Has until Mar 8, 2027, 12:00 PM"]
    tab = club.open_tab(club.ann)
    expect tab.texts(css(".holder")) == ["Bo", "Cy", "Vacant"]
    expect tab.texts(css(".committee .badge")) == ["Accepted", "Yet to answer"]
    expect tab.texts(css(".changes li")) == ["Chair: Ann → Bo", "Trustee: Bo → Cy"]
    expect tab.texts(css(".votes")) == ["3 votes", "3 votes"]
    expect tab.texts(css(".figures small")) == ["includes 3 passed on", "includes 3 passed on"]
    expect tab.texts(css(".remarks li")) == [
      "Ann declined this seat.",
      "Bo won Chair, and so left this race.",
      "Nobody stood, so this office is vacant.",
    ]

    tab.click("First count")
    expect tab.texts(css(".score .name")) == ["Ann", "Bo", "Bo", "Cy"]
    expect tab.texts(css(".votes")) == ["3 votes", "0 votes", "3 votes", "0 votes"]

    club.cy.send(Server.seats.decline(club.id, 1))
    expect club.winners() == ["Bo", "Vacant", "Vacant"]
  })
}
