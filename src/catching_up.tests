// An election's page is drawn from several replies, and any of them may be older than the rest.
import calls { Edit, Seen }
import test_tabs { BrowserTab, css }
import server/scenarios { wait }
import ./elections
import ./main { play }
import ./offices
import ./seats
import ./helpers/club { Club, office_ids, open_voting, stand }

fn expect_treasurer(tab: BrowserTab) {
  wait(15s)
  expect tab.texts(css(".office")) == ["Chair", "Treasurer"]
  expect not tab.screen().contains("Something went wrong")
  tab.click("Stand for Treasurer")
  expect tab.is_visible("You're standing for Chair and Treasurer")
}

test "going Back shows an office that was added meanwhile" with scenarios, test_tabs {
  play(() => {
    club = Club.for_chair()
    tab = club.open_tab(club.ann)
    tab.click("Elections")
    club.officer.send(Server.offices.add(club.id, "Treasurer"))
    wait(each(0s, 5s))
    tab.back()
    expect_treasurer(tab)
  })
}

test "coming back online shows an office that was added meanwhile" with scenarios, test_tabs {
  play(() => {
    club = Club.for_chair()
    tab = club.open_tab(club.ann)
    tab.set_network(:offline)
    club.officer.send(Server.offices.add(club.id, "Treasurer"))
    wait(each(0s, 5s, 1m))
    tab.set_network(:ok)
    expect_treasurer(tab)
  })
}

type Change = add | remove_first | reverse | add_seat | stand_for_all
type Changes = List<Change> where it.size <= 4

// How far the election gets while the member isn't looking.
type Progress = nominating | voting | counted | recounted

type Screen = election | ballot
type Absence = elsewhere | offline

// The reply that comes after the others.
table Straggler | route: Str {
  election      | "elections/get"
  slate         | "nominations/slate"
  poll          | "voting/poll"
  roll          | "rolls/names"
  results       | "results/get"
  related       | "by_elections/related"
}

fn make(club: Club, change: Change, number: Int) {
  listed = club.officer.send(Server.elections.get(club.id)).offices
  ids = listed.map(office => office.id)
  match change {
    :add => club.officer.send(Server.offices.add(club.id, "Office {number}"))
    :remove_first => if ids.size > 1 { club.officer.send(Server.offices.remove(club.id, ids[0])) }
    :reverse => club.officer.send(Server.offices.reorder(club.id, Seen.of(ids), ids.reversed()))
    :add_seat => {
      had = listed[0].seats
      _ = club.officer.send(Server.offices.set_seats(club.id, ids[0], Edit.of(had, had + 1)))
    }
    :stand_for_all => stand(club.cy, club.id, List.filled_by(ids.size, position => Int(position)))
  }
}

fn advance(club: Club, progress: Progress) {
  if progress is :nominating { return }
  stand(club.officer, club.id, [0])
  open_voting(club.officer, club.id)
  if progress is :voting { return }
  club.vote(club.bo, ["Olive"[..]] + List.filled(office_ids(club.bo, club.id).size - 1, ""[..]))
  club.cast_two_blanks()
  club.close()
  if progress is :recounted { club.officer.send(Server.seats.decline(club.id, 0)) }
}

fn expect_to_catch_up(
  changes: [Change],
  progress: Progress,
  screen: Screen,
  absence: Absence,
  straggler: Straggler,
) {
  club = Club.nominating()
  address: Text = "/elections/{club.id}{if screen is :ballot { "/ballot" } else { "" }}"
  tab = club.ann.open_tab(address)
  if absence is :elsewhere { tab.click("Elections") } else { tab.set_network(:offline) }
  for number, change in changes { make(club, change, number) }
  advance(club, progress)

  if absence is :offline { tab.set_network(:ok) }
  tab.set_network(:late_reply(1500ms), only: straggler.route, optional: true)
  if absence is :elsewhere { tab.back() }
  wait(1s)
  meanwhile = tab.screen()
  wait(15s)
  tab.set_network(:ok)  // If no reply was held, the new page's would be.
  fresh = club.ann.open_tab(address).screen()
  expect tab.screen() == fresh

  // A ballot goes by position, so no paper but the published one may be offered, even briefly.
  if screen is :ballot {
    expect meanwhile == fresh or meanwhile.contains("Voting hasn't opened yet.")
  }
}

test "whatever has changed, and whichever reply is last, a page comes to show what a new one does" (
  changes: Changes,
  progress: Progress,
  screen: Screen,
  absence: Absence,
  straggler: Straggler,
) with scenarios, test_tabs {
  set_time_limit(5m)
  play(() => expect_to_catch_up(changes, progress, screen, absence, straggler))
}

test "a result is shown after an office was removed, whichever reply is last"
    with scenarios, test_tabs {
  set_time_limit(2m)
  play(() => {
    straggler = Straggler.all[each(0..Straggler.all.size)]
    expect_to_catch_up([:remove_first], :counted, :election, :elsewhere, straggler)
  })
}

test "a ballot is shown after the offices changed, whichever reply is last"
    with scenarios, test_tabs {
  set_time_limit(2m)
  play(() => {
    (change, straggler) =
      (each(Change.add, Change.reverse), each(Straggler.election, Straggler.slate, Straggler.poll))
    expect_to_catch_up([change], :voting, :ballot, :elsewhere, straggler)
  })
}
