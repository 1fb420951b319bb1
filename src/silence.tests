// A winner who hasn't answered in 168 hours keeps their seat.
import test_tabs { css }
import server/scenarios { becomes_true, checkpoint, kill, move_clock, start, wait }
import ./elections
import ./main { play }
import ./results
import ./seats
import ./helpers/accounts { signed_in }
import ./helpers/clock { march, skip_to }
import ./helpers/club { Club, open_voting, stand }
import ./helpers/inboxes { mailed_limits }
import ./helpers/pages { listing, shown }

test "a result becomes final though no winner answers" with scenarios {
  play(() => {
    club = Club.counted()
    move_clock(168h)
    expect signed_in("Bo").send(Server.elections.get(club.id)).stage is :final
  })
}

// The count, on 1 March at 12:00, seats Ann, Bo and Olive.
fn with_three_winners() -> Club {
  club = Club.electing(["Chair", "Secretary", "Treasurer"])
  stand(club.ann, club.id, [0])
  stand(club.bo, club.id, [0, 1])
  stand(club.cy, club.id, [1])
  stand(club.officer, club.id, [2])
  open_voting(club.officer, club.id)
  for voter in [copy club.ann, copy club.bo, copy club.cy] {
    club.vote(voter, ["Ann, Bo", "Bo, Cy", "Olive"])
  }

  skip_to(march("01T12:00"))
  club.close()
  club
}

const kept = "Kept, with no answer"

test "each winner's time runs from the count that gave them their seat" with scenarios, test_tabs {
  set_time_limit(120s)
  play(() => {
    (club, mishap) = (with_three_winners(), each("none", "disabled", "stopped"))
    skip_to(march("04T12:00"))
    club.ann.send(Server.seats.decline(club.id, 0))
    expect shown(club, ".limit") == [
      "Has until Mar 11, 2027, 12:00 PM",
      "Has until Mar 11, 2027, 12:00 PM",
      "Has until Mar 8, 2027, 12:00 PM",
    ]
    (counts, ends) = (club.results(), club.time_limit(0))

    skip_to(march("05T12:00"))
    if mishap == "disabled" { club.set_disabled("Cy", true) }

    if mishap == "stopped" {
      skip_to(march("07T12:00"))
      kill()
      wait(120h)
      start([])
    } else {
      skip_to(ends - 1s)
      expect not club.is_final()
      skip_to(ends)
    }

    expect club.is_final()
    expect shown(club, ".holder") == ["Bo", "Cy", "Olive"]
    expect shown(club, ".committee .badge") == [kept, kept, kept]
    expect listing(club.bo.open_tab("/")) == ["Final result", "See the counts"]
    final = club.bo.send(Server.results.get(club.id)) else panic("it was counted")
    expect final.earlier == counts.earlier and final.earlier.size == 1
    expect final.latest == counts.latest and final.mine is none
  })
}

test "a winner can answer until their time runs out, and no later" with scenarios {
  play(() => {
    (club, is_in_time) = (with_three_winners(), each(true, false))
    ends = club.time_limit(2)
    skip_to(march("04T12:00"))
    club.ann.send(Server.seats.decline(club.id, 0))

    skip_to(if is_in_time { march("08T11:59") } else { ends })
    reply = club.officer.post_call(
      each(Server.seats.decline(club.id, 2), Server.seats.accept(club.id, 2))
    )
    if is_in_time {
      expect reply.status() == 200
    } else {
      expect reply.contains("has run out") and club.results().answers[2] is [:kept]
    }
  })
}

test "a late decline gives the next winner a full week" with scenarios, test_tabs {
  play(() => {
    club = with_three_winners()
    club.ann.send(Server.seats.accept(club.id, 0))
    club.officer.send(Server.seats.accept(club.id, 2))
    skip_to(march("07T12:00"))
    since = checkpoint()
    club.bo.send(Server.seats.decline(club.id, 1))
    expect shown(club, ".limit") == ["Has until Mar 14, 2027, 12:00 PM"]
    expect mailed_limits("Cy", since) == [
      "You have 168 hours from the count to accept or decline, until 14 March 2027 at 12:00 UTC. If you don't answer, you keep the seat.",
    ]

    skip_to(march("13T12:00"))
    expect not club.is_final()
    club.cy.send(Server.seats.accept(club.id, 1))
    expect club.is_final()
    expect shown(club, ".committee .badge") == ["Accepted", "Accepted", "Accepted"]
  })
}

test "an open page stops asking when the time runs out" with scenarios, test_tabs {
  play(() => {
    club = with_three_winners()
    skip_to(club.time_limit(0) - 20s)
    tab = club.open_tab(club.ann)
    expect tab.is_visible("Decline")
    expect becomes_true(
      30s,
      () => tab.texts(css("[aria-current=step]")) == ["Final"] and not tab.is_visible("Decline"),
    )
  })
}

// Olive is Treasurer until Bo declines both higher offices and takes it. He then declines that too.
test "someone who gets a seat back has a new week, unless they had already kept it" with scenarios {
  play(() => {
    (club, had_kept) = (Club.electing(["Chair", "Secretary", "Treasurer"]), each(true, false))
    stand(club.ann, club.id, [0])
    stand(club.bo, club.id, [0, 1, 2])
    stand(club.officer, club.id, [2])
    open_voting(club.officer, club.id)
    club.vote(club.cy, ["Ann", "Bo", "Bo"])
    club.cast_two_blanks()
    skip_to(march("01T12:00"))
    club.close()
    skip_to(march("04T12:00"))
    club.ann.send(Server.seats.decline(club.id, 0))

    skip_to(march(if had_kept { "09T12:00" } else { "07T12:00" }))
    for race in 0..2 { club.bo.send(Server.seats.decline(club.id, race)) }
    expect club.winners() == ["Vacant", "Vacant", "Bo"]
    wait(10s)

    skip_to(march("10T12:00"))
    since = checkpoint()
    club.bo.send(Server.seats.decline(club.id, 2))
    expect club.winners() == ["Vacant", "Vacant", "Olive"] and club.is_final() == had_kept
    expect mailed_limits("Olive", since) is [limit]
      and limit.contains(
        if had_kept { "you've kept this seat" } else { "until 17 March 2027 at 12:00" }
      )
  })
}

test "a disabled winner can't answer, and their time runs meanwhile" with scenarios, test_tabs {
  play(() => {
    club = Club.for_chair()
    open_voting(club.officer, club.id)
    club.vote(club.cy, ["Bo"])
    club.cast_two_blanks()
    skip_to(march("01T12:00"))
    club.close()
    club.set_disabled("Bo", true)
    expect club.bo.send(Server.seats.decline(club.id, 0)) fails e and e.kind is :signed_out

    skip_to(march("04T12:00"))
    club.set_disabled("Bo", false)
    expect shown(club, ".holder, .limit") == ["Bo", "Has until Mar 8, 2027, 12:00 PM"]
    signed_in("Bo").send(Server.seats.decline(club.id, 0))
    expect shown(club, ".holder, .limit") == ["Ann", "Has until Mar 11, 2027, 12:00 PM"]
  })
}
