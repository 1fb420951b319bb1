import tasks
import test_tabs { css }
import server/scenarios { becomes_true, checkpoint, wait }
import ./main { play }
import ./helpers/accounts { signed_in }
import ./helpers/club { Club, open_voting, stand }
import ./helpers/inboxes { mailed_limits, news_for }
import ./helpers/pages { committee }

test "a winner declines once, whatever the network does, and everyone sees the recount"
    with scenarios, test_tabs {
  play(() => {
    club = Club.counted()
    (ann, bo) = (club.open_tab(club.ann), club.open_tab(club.bo))
    expect ann.is_visible("You've been elected President") and not bo.is_visible("Decline")
    ann.click("Decline")
    ann.set_network(each(:ok, :lost_reply(1), :repeat(5s)))
    ann.click("Decline and recount")
    wait(45s)

    expect bo.texts(css(".holder")) == ["Bo", "Ann", "Cy"]
    expect bo.texts(css(".votes")) == ["5 votes", "4 votes", "1 vote", "5 votes"]
    expect bo.texts(css("#race-0 .remarks li"))
      == ["Ann declined this seat.", "2 ballots ranked nobody who was available."]
    expect bo.has_text(css("#race-2"), "Ann won Secretary, and so left this race.")
    expect bo.is_visible("You've been elected President")
    expect ann.is_visible("You've been elected Secretary")
  })
}

test "nobody answers for a seat that isn't theirs" with scenarios {
  play(() => {
    club = Club.voted()
    expect club.ann.send(Server.seats.decline(club.id, 0)) fails e
      and e.message.contains("haven't been counted")
    club.close()
    others = [(copy club.bo, 0), (copy club.cy, 0), (copy club.officer, 0), (signed_in("admin"), 0)]
    for (member, race) in others[..]
        + [(copy club.ann, 1), (copy club.ann, 2), (copy club.ann, 99)] {
      expect member.send(Server.seats.decline(club.id, race)) fails e and e.kind is :forbidden
      expect member.send(Server.seats.accept(club.id, race)) fails e and e.kind is :forbidden
    }

    expect club.winners() == ["Ann", "Cy", "Vacant"]
  })
}

test "the result is final once every winner has accepted" with scenarios, test_tabs {
  play(() => {
    club = Club.counted()
    tab = club.open_tab(club.cy)
    tab.click("Accept")
    tab.click("Take the seat")
    expect tab.texts(css(".committee .badge")) == ["Yet to answer", "Accepted"]
    expect tab.texts(css("[aria-current=step]")) == ["Counted"] and not tab.is_visible("Decline")
    expect club.cy.send(Server.seats.decline(club.id, 1)) fails e
      and e.message.contains("already accepted")

    club.ann.send(Server.seats.accept(club.id, 0))
    expect becomes_true(15s, () => tab.texts(css("[aria-current=step]")) == ["Final"])
  })
}

test "someone who had accepted is asked again if a recount moves them" with scenarios, test_tabs {
  play(() => {
    club = Club.counted()
    club.cy.send(Server.seats.accept(club.id, 1))
    club.ann.send(Server.seats.decline(club.id, 0))
    tab = club.open_tab(club.cy)
    expect tab.is_visible("You've been elected Treasurer") and not tab.is_visible("Accepted")
  })
}

test "a winner who is moved while deciding doesn't decline their new seat"
    with scenarios, test_tabs {
  play(() => {
    club = Club.counted()
    tab = club.open_tab(club.cy)
    tab.click("Decline")
    club.ann.send(Server.seats.decline(club.id, 0))
    wait(15s)
    tab.click("Decline and recount")
    expect tab.has_text(css("body"), "That seat isn't yours")
    expect club.winners() == ["Bo", "Ann", "Cy"]
  })
}

test "when two winners decline at once, neither answer is lost" with scenarios {
  play(() => {
    simulate(only: [], () => {
      club = Club.voting()
      club.vote(club.ann, ["Bo, Ann", "Cy, Bo", "Ann, Cy"])
      club.cast_two_blanks()
      club.close()
      requests = [
        club.bo.new_call(Server.seats.decline(club.id, 0)),
        club.cy.new_call(Server.seats.decline(club.id, 1)),
      ]
      expect tasks.map_index(2, i => requests[i].send().status()) == [200, 200]
      expect club.winners() == ["Ann", "Bo", "Cy"]
    })
  })
}

test "a decline and its recount are saved together, even if the server crashes or its disk fails"
    with scenarios {
  set_time_limit(5m)
  play(() => {
    club = Club.voting()
    club.vote(club.ann, ["Bo, Ann", "Bo, Ann", "Ann, Cy"])
    club.cast_two_blanks()
    club.close()
    same_call = club.bo.with_header("idempotency-key", "no-thanks")
    _ = simulate(() => same_call.post_call(Server.seats.decline(club.id, 0)))
    same_call.send(Server.seats.decline(club.id, 0))
    expect club.winners() == ["Ann", "Bo", "Cy"]
  })
}

test "someone who gets back a seat that they had accepted isn't asked again"
    with scenarios, test_tabs {
  play(() => {
    club = Club.electing(["Chair", "Secretary"])
    stand(club.ann, club.id, [0, 1])
    stand(club.bo, club.id, [1])
    stand(club.cy, club.id, [0])
    open_voting(club.officer, club.id)
    for voter in [copy club.ann, copy club.bo, copy club.cy] {
      club.vote(voter, ["Ann, Cy", "Ann, Bo"])
    }

    club.close()
    expect club.winners() == ["Ann", "Bo"]
    club.bo.send(Server.seats.accept(club.id, 1))
    wait(1m)

    unseated = checkpoint()
    club.ann.send(Server.seats.decline(club.id, 0))
    expect club.winners() == ["Cy", "Ann"]
    wait(1m)
    expect news_for("Bo", unseated) == ["Committee: after a recount, you no longer hold an office."]

    reseated = checkpoint()
    club.cy.send(Server.seats.accept(club.id, 0))
    club.ann.send(Server.seats.decline(club.id, 1))
    expect club.is_final()
    expect committee(club) == "Chair / Cy / Accepted / Secretary / Bo / Accepted"
    expect news_for("Bo", reseated) == ["Committee: you've been elected Secretary."]
    expect mailed_limits("Bo", reseated) == ["You've already accepted this seat."]
  })
}
