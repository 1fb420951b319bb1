// before_rolls/ is what the release before rolls saved in a scene, just after 09:00 on 2027-03-01.
// Ann and Bo stand for Chair in two elections, and only Cy has voted, for Bo and then Ann. The
// first has been counted, and the second is still open.
import test_tabs { css }
import server/scenarios
import ../helpers/accounts { new_member }
import ../helpers/clock { march, skip_to }
import ../helpers/club { Club }
import ../helpers/saved_data { play_saved }
import ../seats

const saved = embed "before_rolls/"

// The scene gets the counted election, and then the open one.
fn play_upgraded(scene: fn(Club, Club)) { play_saved(saved, clubs => scene(clubs[0], clubs[1])) }

test "an older count stands, even of one ballot, and its winner has 168 hours from it"
    with scenarios {
  play_upgraded((club, _) => {
    expect club.winners() == ["Bo"] and club.results().ballots == 1
    skip_to(march("08T08:59"))
    if each(true, false) {
      club.bo.send(Server.seats.decline(club.id, 0))
      expect club.winners() == ["Ann"]
    } else {
      skip_to(march("08T09:01"))
      expect club.winners() == ["Bo"] and club.results().answers == [[:kept]]
    }
  })
}

test "an election that was already open has no roll, so any member may vote"
    with scenarios, test_tabs {
  play_upgraded((_, club) => {
    late = new_member("Eve")
    tab = club.open_tab(late)
    expect tab.is_visible("Fill in my ballot") and tab.count(css(".roll")) == 0
    for voter in [late, copy club.ann] { club.vote(voter, ["Ann"]) }
    club.set_disabled("Bo", true)
    club.close()
    expect club.winners() == ["Ann"]
    expect club.results().latest.races[0].rounds[0].scores.map(it => it.votes) == [2, 1]
  })
}

test "an election that was already open still needs three ballots" with scenarios {
  play_upgraded((_, club) => {
    club.close()
    expect club.summary().stage is :not_counted
  })
}
