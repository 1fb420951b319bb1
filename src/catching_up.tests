// An election's page is drawn from several replies, and any of them may be older than the rest.
import test_tabs { BrowserTab, css }
import server/scenarios { wait }
import ./club { Club }
import ./main { play }
import ./offices

fn expect_treasurer(tab: BrowserTab) {
  wait(15s)
  expect tab.texts(css(".office")) == ["Chair", "Treasurer"]
  expect not tab.screen().contains("Something went wrong")
  tab.click("Stand for Treasurer")
  expect tab.is_visible("You're standing for Chair and Treasurer")
}

test "going Back shows an office that was added meanwhile" with scenarios, test_tabs {
  play(() => {
    club = Club.for_chair()
    tab = club.open_tab(club.ann)
    tab.click("Elections")
    club.officer.send(Server.offices.add(club.id, "Treasurer"))
    wait(each(0s, 5s))
    tab.back()
    expect_treasurer(tab)
  })
}

test "coming back online shows an office that was added meanwhile" with scenarios, test_tabs {
  play(() => {
    club = Club.for_chair()
    tab = club.open_tab(club.ann)
    tab.set_network(:offline)
    club.officer.send(Server.offices.add(club.id, "Treasurer"))
    wait(each(0s, 5s, 1m))
    tab.set_network(:ok)
    expect_treasurer(tab)
  })
}
