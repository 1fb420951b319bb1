import test_tabs { css, open_tab }
import server/scenarios
import ./account { join_by_form, signed_in }
import ./main { play }
import ./people { invited }

test "an officer calls elections, and a member sees the newest first" with scenarios, test_tabs {
  play(() => {
    (office, ann) = (signed_in("admin").open_tab("/"), invited("ann").0.open_tab("/"))
    expect ann.is_visible("No elections yet")
    for title in ["Spring election", "Autumn election"] {
      office.visit("/")
      office.click("New election")
      office.type("Title", title)
      office.click("Create election")
    }

    ann.reload()
    expect ann.texts(css(".elections h2")) == ["Autumn election", "Spring election"]
    expect not ann.is_visible("New election")
  })
}

test "a sign-out clears every tab" with scenarios, test_tabs {
  play(() => {
    tab = open_tab("/")
    join_by_form(tab, "ann")
    open_tab("/").click("Sign out")
    expect tab.is_visible("Sign in") and not tab.is_visible("Sign out")
  })
}
