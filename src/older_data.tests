// older_data/ is what the release before rolls saved in a scene, just after 09:00 on 2027-03-01.
// Ann and Bo stand for Chair in two elections, and only Cy has voted, for Bo and then Ann. The
// first has been counted, and the second is still open.
import test_tabs { css }
import server/scenarios { wait }
import ./elections
import ./main { play_on }
import ./seats
import ./helpers/accounts { new_member, signed_in }
import ./helpers/clock { march, skip_to }
import ./helpers/club { Club }

const saved = embed "older_data/"

// Starts the server on saved files. The scene gets their elections, oldest first.
pub fn play_saved(files: [(Str, [u8])], scene: fn([Club])) {
  paths: List<Text> = files.map(((name, _)) => "data/{name}")
  play_on(List.filled_by(files.size, i => (paths[i][..], files[i].1[..])), () => {
    // Every scene sends the same idempotency keys, and the server remembers them for a day.
    wait(48h)
    (officer, ann, bo, cy) =
      (signed_in("Olive"), signed_in("Ann"), signed_in("Bo"), signed_in("Cy"))
    clubs =
      ann.send(Server.elections.list()).map(it => Club { id: it.election.id, officer, ann, bo, cy })
    scene(clubs.reversed())
  })
}

// The scene gets the counted election, and then the open one.
fn play_upgraded(scene: fn(Club, Club)) { play_saved(saved, clubs => scene(clubs[0], clubs[1])) }

test "an older count stands, even of one ballot, and its winner has 168 hours from it"
    with scenarios {
  play_upgraded((club, _) => {
    expect club.winners() == ["Bo"] and club.results().ballots == 1
    skip_to(march("08T08:59"))
    if each(true, false) {
      club.bo.send(Server.seats.decline(club.id, 0))
      expect club.winners() == ["Ann"]
    } else {
      skip_to(march("08T09:01"))
      expect club.winners() == ["Bo"] and club.results().answers == [[:kept]]
    }
  })
}

test "an election that was already open has no roll, so any member may vote"
    with scenarios, test_tabs {
  play_upgraded((_, club) => {
    late = new_member("Eve")
    tab = club.open_tab(late)
    expect tab.is_visible("Fill in my ballot") and tab.count(css(".roll")) == 0
    for voter in [late, copy club.ann] { club.vote(voter, ["Ann"]) }
    club.set_disabled("Bo", true)
    club.close()
    expect club.winners() == ["Ann"]
    expect club.results().latest.races[0].rounds[0].scores.map(it => it.votes) == [2, 1]
  })
}

test "an election that was already open still needs three ballots" with scenarios {
  play_upgraded((_, club) => {
    club.close()
    expect club.summary().stage is :not_counted
  })
}
