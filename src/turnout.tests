// An election with fewer than three ballots isn't counted.
import test_tabs { css }
import server/scenarios { checkpoint, kill, set_peer, start, stored_rows, wait }
import ./main { play }
import ./results
import ./seats
import ./helpers/club { Club, open_voting }
import ./helpers/inboxes { news_for }
import ./helpers/pages { listing }

test "closing after one ballot doesn't show what's on it" with scenarios {
  play(() => {
    club = Club.for_chair()
    open_voting(club.officer, club.id)
    club.vote(club.cy, ["Bo, Ann"])
    club.close()
    expect club.officer.send(Server.results.get(club.id)) is none
  })
}

test "two ballots end as Not counted, by hand or at the closing time, and for good"
    with scenarios, test_tabs {
  set_time_limit(120s)
  play(() => {
    club = Club.for_chair()
    open_voting(club.officer, club.id)
    club.close_at("09:05")
    for voter in [copy club.cy, copy club.cy, copy club.ann] { club.vote(voter, ["Ann"]) }
    wait(10s)
    (office, since) = (club.open_tab(club.officer), checkpoint())
    expect office.has_text(css(".alert"), "With fewer than 3 ballots")
    if each(true, false) {
      office.click("Close voting")
      expect office.has_text(css("dialog"), "no count, and nobody is elected")
      office.click("Close without a count")
    } else {
      wait(5m)
    }

    expect office.texts(css("[aria-current=step]")) == ["Not counted"]
    expect office.texts(css(".banner p")) == [
      "Voting closed with 2 ballots cast.",
      "A count of fewer than 3 would show how people voted, so none was made, and nobody is elected.",
    ]
    expect office.count(css(".votes, .holder")) == 0 and not office.is_visible("Close voting")

    kill()
    start([])
    expect listing(club.bo.open_tab("/")) == ["Not counted", "See why"]
    for answer in [Server.seats.accept(club.id, 0), Server.seats.decline(club.id, 0)] {
      expect club.ann.send(answer) fails e and e.message == "This election wasn't counted."
    }

    expect club.vote(club.bo, ["Bo"]) fails e and e.message == "Voting has closed."
    expect club.close() fails e and e.message == "Voting has closed."
    expect club.close_at("23:00") fails e and e.message == "Voting has closed."
    expect news_for("Ann", since).is_empty() and news_for("Bo", since).is_empty()
    expect stored_rows("outcomes").is_empty() and stored_rows("deadlines").is_empty()
  })
}

test "a blank ballot counts toward the three" with scenarios, test_tabs {
  play(() => {
    club = Club.for_chair()
    open_voting(club.officer, club.id)
    for voter in [copy club.cy, copy club.bo] { club.vote(voter, ["Bo"]) }
    club.vote(club.ann, [""])
    office = club.open_tab(club.officer)
    expect office.count(css(".alert")) == 0
    office.click("Close voting")
    office.click("Count the ballots")
    expect office.texts(css(".holder")) == ["Bo"] and office.has_text(css(".counted"), "3 ballots")
    expect office.texts(css(".votes")) == ["2 votes", "0 votes"]
  })
}

test "a notice that was held up doesn't ask for a vote in an election that has ended"
    with scenarios {
  play(() => {
    club = Club.for_chair()
    set_peer("smtp", :down)
    open_voting(club.officer, club.id)
    club.close()
    since = checkpoint()
    set_peer("smtp", :ok)
    wait(2m)
    expect news_for("Ann", since).is_empty()
  })
}
