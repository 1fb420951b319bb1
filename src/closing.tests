// A scene starts on 2027-03-01, just after 09:00 UTC.
import test_tabs { css }
import time
import server/scenarios { becomes_true, kill, start, wait }
import ./main { play }
import ./results
import ./helpers/club { Club }

test "voting closes by itself, at the time that the officer last set" with scenarios, test_tabs {
  play(() => {
    club = Club.nominating()
    office = club.open_tab(club.officer)
    for closes_at in ["2027-03-01T08:00", "2027-03-01T09:05"] {
      expect office.is_visible("That time has already passed.") == closes_at.ends_with("09:05")
      office.type("Closing time (optional)", closes_at)
      office.click("Open voting")
      office.click("Publish the ballot")
    }

    expect office.has_text(css(".turnout"), "Voting closes on Mar 1, 2027, 9:05")
    office.type("Closing time (optional)", "2027-03-01T09:10")
    office.click("Save time")
    wait(7m)
    club.vote(club.ann, ["Bo", "Cy", "Ann"])
    club.cast_two_blanks()
    wait(4m)
    expect office.texts(css(".holder")) == ["Bo", "Cy", "Ann"]
  })
}

test "a deadline that passed while the server was down still holds" with scenarios {
  play(() => {
    club = Club.voting()
    club.close_at("10:00")
    club.vote(club.ann, ["Bo", "Cy", "Ann"])
    club.cast_two_blanks()
    kill()
    wait(2h)
    start([])
    expect club.vote(club.bo, ["Ann", "", ""]) fails e and e.message == "Voting has closed."
    expect club.close_at("23:00") fails e and e.message == "Voting has closed."
    expect becomes_true(15s, () => club.bo.send(Server.results.get(club.id))?.ballots == 3)
  })
}

test "a deadline does nothing once it's cleared, or voting has been closed by hand" with scenarios {
  play(() => {
    club = Club.voting()
    club.close_at("10:00")
    club.close_at(none)
    wait(2h)
    club.vote(club.ann, ["Bo", "Cy", "Ann"])
    club.cast_two_blanks()

    club.close_at("12:00")
    club.close()
    counted = club.results()
    wait(2h)
    expect club.results() == counted
  })
}

test "a deadline that's thousands of years off can be brought forward" with scenarios {
  play(() => {
    club = Club.voting()
    mistyped = Deadline { closes_at: time.parse("9999-12-31T23:59:00Z") }
    _ = club.officer.send(
      Server.closing.set_deadline(club.id, Edit.of(Deadline { closes_at: none }, mistyped))
    )
    wait(10m)
    club.vote(club.ann, ["Bo", "Cy", "Ann"])
    club.cast_two_blanks()
    club.close_at("10:00")
    wait(1h)
    expect club.winners() == ["Bo", "Cy", "Ann"]
  })
}
