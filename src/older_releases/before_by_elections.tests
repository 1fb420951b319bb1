// before_by_elections/ is what a scene saved on 2027-03-01, before there were by-elections. Ann
// alone stood for Chair, and Cy for Steward, which has two seats. Three ballots were counted at
// 10:00, and both accepted.
import test_tabs
import server/scenarios
import ../helpers/pages { shown }
import ../helpers/saved_data { play_saved }

const saved = embed "before_by_elections/"

test "a saved result with a vacant seat reads as it did, and can have a by-election"
    with scenarios, test_tabs {
  play_saved(saved, clubs => {
    club = clubs[0]
    expect club.is_final() and club.results().ballots == 3
    expect shown(club, ".holder") == ["Ann", "Cy", "1 seat vacant"]
    expect shown(club, ".committee .badge") == ["Accepted", "2 seats", "Accepted"]
    expect shown(club, ".votes") == ["3 votes", "3 votes"]
    expect club.call_by_election().seats() == ["Steward 1"]
  })
}
