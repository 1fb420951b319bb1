// Follows "Run an election" in README.md, step by step. Keep the two alike.
import test_tabs { BrowserTab, css, open_tab }
import server/scenarios { checkpoint }
import ./main { play }
import ./helpers/accounts { address_of, mailed_code, sign_in_by_form }

fn click_all(tab: BrowserTab, targets: [Str]) {
  for target in targets { tab.click(target) }
}

fn change_to(tab: BrowserTab, name: Str) {
  tab.click("Sign out")
  sign_in_by_form(tab, name, "a-password")
  tab.click("Committee")
}

// Gives each candidate's name, any votes that were passed on to them, and their total.
fn scores(tab: BrowserTab, race: Int) -> Text {
  tab.texts(css("#race-{race} .score :is(.name, small, .votes)")).join(" / ")
}

test "README.md's example has the winners and figures that it gives" with scenarios, test_tabs {
  set_time_limit(120s)
  play(() => {
    (tab, since, members) = (open_tab("/"), checkpoint(), ["Ann", "Bo", "Cy"])
    sign_in_by_form(tab, "admin", "a-password")
    tab.click("New election")
    tab.type("Title", "Committee")
    click_all(tab, ["Create election", "Add President", "Add Secretary", "Done", "People"])
    for name in members {
      tab.click("Invite someone")
      tab.type("Their name", name)
      tab.type("Their email", address_of(name))
      tab.click("Invite")
    }

    for name in members {
      tab.visit("/reset#{mailed_code(name, since)}")
      tab.type("Password", "a-password")
      click_all(tab, ["Set password", "Sign in with it"])
      sign_in_by_form(tab, name, "a-password")
      click_all(tab, ["Committee", "Stand for Secretary"])
      if name != "Cy" { tab.click("Stand for President") }
    }

    change_to(tab, "admin")
    click_all(tab, ["Open voting", "Publish the ballot"])
    for voter in ["Ann", "Bo", "Cy", "admin"] {
      change_to(tab, voter)
      tab.click("Fill in my ballot")
      if voter == "Bo" {
        click_all(tab, ["Rank Bo for President", "Rank Bo for Secretary"])
      } else {
        click_all(tab, ["Rank Ann for President", "Rank Bo for President"])
        click_all(tab, ["Rank Ann for Secretary", "Rank Cy for Secretary"])
      }

      tab.click("Cast my ballot")
    }

    click_all(tab, ["Close voting", "Count the ballots"])
    expect tab.texts(css(".holder")) == ["Ann", "Cy"]
    expect scores(tab, 0) == "Ann / 3 votes / Bo / 1 vote"
    expect scores(tab, 1) == "Cy / includes 3 passed on / 3 votes / Bo / 1 vote"

    change_to(tab, "Ann")
    click_all(tab, ["Decline", "Decline and recount"])
    expect tab.texts(css(".holder")) == ["Bo", "Ann"] and tab.is_visible("Recount 1")
    expect scores(tab, 0) == "Bo / includes 3 passed on / 4 votes"
    expect scores(tab, 1) == "Ann / 3 votes / Cy / 0 votes"
    expect tab.has_text(css("#race-1"), "1 ballot ranked nobody who was available.")

    click_all(tab, ["Accept", "Take the seat"])
    change_to(tab, "Bo")
    click_all(tab, ["Accept", "Take the seat"])
    expect tab.texts(css("[aria-current=step]")) == ["Final"]
  })
}
