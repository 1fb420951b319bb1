// Only those on the roll go on the ballot paper.
import test_tabs { css }
import server/scenarios { becomes_true }
import ./main { play }
import ./nominations
import ./people
import ./helpers/accounts { id_of, new_members, new_officer, signed_in }
import ./helpers/club { Club, call_election, open_voting, opening, stand, tie_order }
import ./helpers/pages { shown }

test "someone who was disabled before voting opened isn't elected" with scenarios {
  play(() => {
    club = Club.for_chair()
    club.set_disabled("Bo", true)
    open_voting(club.officer, club.id)
    club.vote(club.cy, ["Bo, Ann"])
    club.cast_two_blanks()
    club.close()
    expect club.winners() == ["Ann"]
  })
}

test "the officer sees who will be left off, and members see it afterward, with the reason"
    with scenarios, test_tabs {
  set_time_limit(120s)
  play(() => {
    (club, admin, is_disabled) = (Club.for_chair(), signed_in("admin"), each(true, false))
    (office, bo) = (club.open_tab(club.officer), id_of(admin, "Bo"))
    if is_disabled {
      club.set_disabled("Bo", true)
    } else {
      admin.send(Server.people.set_role(bo, :waiting))
    }

    reason = if is_disabled {
      "their account was disabled"
    } else {
      "they were put back to waiting"
    }

    expect becomes_true(
      15s,
      () => office.is_visible("Bo will be left off the paper, since {reason}."),
    )
    expect office.is_visible("The roll would have 4 people.")
    expect club.cy.send(Server.nominations.slate(club.id)).left_off.is_empty()
    office.reload()
    office.click("Open voting")
    office.click("Publish the ballot")

    // It's too late to bring him back.
    club.set_disabled("Bo", false)
    admin.send(Server.people.admit(bo))
    tab = club.open_tab(club.cy)
    explanation: Text = "Bo stood, but was left off the paper, since {reason} before voting opened."
    expect tab.texts(css("#race-0 .name")) == ["Ann"] and tab.texts(css(".tie-order li")) == ["Ann"]
    expect tab.is_visible(explanation)

    club.vote(club.cy, ["Ann"])
    club.cast_two_blanks()
    club.close()
    tab.reload()
    expect tab.texts(css(".score .name")) == ["Ann"] and tab.is_visible(explanation)
  })
}

test "an office whose only candidate is left off is vacant" with scenarios, test_tabs {
  play(() => {
    club = Club.electing(["Chair", "Secretary"])
    stand(club.ann, club.id, [0])
    stand(club.bo, club.id, [1])
    club.set_disabled("Bo", true)
    expect club.open_tab(club.officer).has_text(css("aside"), "Secretary would be left vacant")
    open_voting(club.officer, club.id)
    club.vote(club.cy, ["Ann", ""])
    club.cast_two_blanks()
    club.close()
    expect club.open_tab(club.cy).texts(css("#race-1 .remarks li"))
      == ["Nobody on the roll stood, so this office is vacant."]
  })
}

test "someone who is enabled again in time is on the paper" with scenarios {
  play(() => {
    club = Club.for_chair()
    for is_disabled in [true, false] { club.set_disabled("Bo", is_disabled) }
    open_voting(club.officer, club.id)
    expect tie_order(club.cy, club.id).sorted() == ["Ann", "Bo"]
    expect club.cy.send(Server.nominations.slate(club.id)).left_off.is_empty()
  })
}

test "voting doesn't open if the officer hasn't seen who will be left off" with scenarios {
  play(() => {
    club = Club.for_chair()
    stale = opening(club.officer, club.id)
    stand(club.cy, club.id, [0])
    club.set_disabled("Cy", true)
    expect club.officer.send(stale) fails e and e.code == "changed_elsewhere"
  })
}

test "voting doesn't open if nobody on the roll is standing" with scenarios, test_tabs {
  play(() => {
    club = Club.for_chair()
    for name in ["Ann", "Bo"] { club.set_disabled(name, true) }
    expect open_voting(club.officer, club.id) fails e
      and e.message.contains("until someone is standing")
    expect club.open_tab(club.officer).is_disabled("Open voting")
  })
}

test "voting doesn't open in a club of two" with scenarios, test_tabs {
  play(() => {
    officer = new_officer()
    id = call_election(officer, ["Chair"])
    stand(officer, id, [0])
    expect open_voting(officer, id) fails e and e.message.contains("fewer than 3 people")
    office = officer.open_tab("/elections/{id}")
    expect office.is_visible("Voting needs at least 3 on the roll, which would have 2.")
    expect office.is_disabled("Open voting")
  })
}

test "a candidate keeps their number when their namesake is left off" with scenarios, test_tabs {
  play(() => {
    (club, sams) = (Club.electing(["Chair"]), new_members(["Sam Lee", "Sam Lee"]))
    for sam in sams { stand(sam, club.id, [0]) }
    club.set_disabled("member0", true)
    expect club.open_tab(club.officer)
      .is_visible("Sam Lee (1) will be left off the paper, since their account was disabled.")

    open_voting(club.officer, club.id)
    club.vote(club.ann, ["Sam Lee (2)"])
    club.cast_two_blanks()
    club.close()
    expect shown(club, ".tie-order li") == ["Sam Lee (2)"]
    expect shown(club, ".holder") == ["Sam Lee (2)"] and shown(club, ".portrait") == ["SL"]
    expect shown(club, ".roll li") == ["Ada", "Ann", "Bo", "Cy", "Olive", "Sam Lee"]
  })
}
