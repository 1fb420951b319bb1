// What happens to a person's work when something else changes meanwhile.
import test_tabs { BrowserTab }
import server/scenarios { StoredRow, stored_rows, wait }
import ./main { play }
import ./helpers/accounts { new_member, new_officer }
import ./helpers/club { call_election, open_voting, stand }
import ./helpers/pages { move_up }

// Each value that the page saves whole. ballots.tests has the ballot.
type Value = order | seats | details | statement | deadline

// Each `choice` gives a different value.
fn change(tab: BrowserTab, value: Value, choice: Int) {
  match value {
    :order => move_up(tab, "Office {choice}")
    :seats => {
      tab.click("Change Office 0's 1 seat")
      tab.type("Number of seats", "{choice + 1}")
      tab.click("Save seats")
    }
    :details => {
      tab.type("Title", "Title {choice}")
      tab.click("Save details")
    }
    :statement => {
      tab.type("Your statement", "Statement {choice}")
      tab.click("Save statement")
    }
    :deadline => {
      tab.type("Closing time (optional)", "2027-04-0{choice}T12:00")
      tab.click("Save time")
    }
  }
}

fn saved() -> List<StoredRow> {
  stored_rows("elections") + stored_rows("nominations") + stored_rows("deadlines")
}

test "no save that arrives late replaces a newer one" with scenarios, test_tabs {
  set_time_limit(120s)
  play(() => {
    (officer, value) = (new_officer(), Value.all[each(0..Value.all.size)])
    id = call_election(officer, ["Office 0", "Office 1", "Office 2"])
    stand(officer, id, [0])
    _ = new_member("Ann")
    if value is :deadline { open_voting(officer, id) }
    address: Text = if value is :order | :seats | :details {
      "/elections/{id}/setup"
    } else {
      "/elections/{id}"
    }

    (slow, quick, first) = (officer.open_tab(address), officer.open_tab(address), saved())

    slow.set_network(:late_request(5s))
    change(slow, value, 1)
    change(quick, value, 2)
    newer = saved()
    slow.set_network(:ok)
    wait(30s)
    expect newer != first and saved() == newer
  })
}
