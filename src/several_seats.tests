// Elections in which an office has several seats. Each answer was worked out by hand.
import tasks
import test_tabs { css }
import server/scenarios { Checkpoint, checkpoint, wait }
import ./main { play }
import ./seats
import ./helpers/accounts { signed_in }
import ./helpers/clock { march, skip_to }
import ./helpers/club { Bloc, Club, Contest, tie_order }
import ./helpers/inboxes { news_for }
import ./helpers/pages { figures, shown }

// It's 1 March at 12:00, and the count will seat Ann, then Cy, Dee and Bo, and then Eve.
fn with_three_trustees() -> Club {
  club = Club.after_voting(
    [
      Contest { office: "Chair", standing: "Ann, Bo" },
      Contest { office: "Trustee", seats: 3, standing: "Ann, Bo, Cy, Dee, Eve" },
      Contest { office: "Steward", standing: "Cy, Eve" },
    ],
    [
      Bloc { voters: 5, rankings: ["Ann", "Ann, Cy, Dee", "Cy"] },
      Bloc { voters: 4, rankings: ["Bo", "Bo, Eve", "Eve"] },
      Bloc { voters: 3, rankings: ["Ann", "Eve, Bo", "Eve"] },
    ],
  )
  skip_to(march("01T12:00"))
  club
}

// Gives lines such as "Cy: you've been elected Steward."
fn news(since: Checkpoint) -> List<Text> {
  ["Ann", "Bo", "Cy", "Dee", "Eve"].flat_map(
    name => news_for(name, since).map(line => line.replace("Committee", name))
  )
}

fn until(day: Int) -> Text { "Has until Mar {day}, 2027, 12:00 PM" }

test "an office's holders are listed by name and mailed once, and only they can answer"
    with scenarios, test_tabs {
  play(() => {
    (club, since) = (with_three_trustees(), checkpoint())
    club.close()
    expect shown(club, ".committee .title") == ["Chair", "Trustee", "Steward"]
    expect shown(club, ".committee .seats") == ["3 seats"]
    expect shown(club, ".holder") == ["Ann", "Bo", "Cy", "Dee", "Eve"]
    expect news(since) == [
      "Ann: you've been elected Chair.",
      "Bo: you've been elected Trustee.",
      "Cy: you've been elected Trustee.",
      "Dee: you've been elected Trustee.",
      "Eve: you've been elected Steward.",
    ]
    for member in [signed_in("Eve"), copy club.officer] {
      expect member.send(Server.seats.accept(club.id, 1)) fails e and e.kind is :forbidden
      expect member.send(Server.seats.decline(club.id, 1)) fails e and e.kind is :forbidden
    }
  })
}

test "a count has each office once, and each of its seats in turn" with scenarios, test_tabs {
  play(() => {
    club = with_three_trustees()
    club.close()
    tab = club.open_tab(club.officer)
    expect tab.texts(css(".office")) == ["Chair", "Trustee", "Steward"]
    expect tab.texts(css("article .seats")) == ["3 seats"]
    expect tab.texts(css("#race-0 .votes")) == ["8 votes", "4 votes"]
    expect figures(tab, 1) == first_figures
    expect tab.texts(css(".winner .name")) == ["Ann", "Cy", "Dee", "Bo", "Eve"]
    expect tab.texts(css(".figures small")) == ["includes 5 passed on", "includes 5 passed on"]
    expect tab.texts(css("#race-1 .remarks li")) == [
      "Ann won Chair, and so left this race.",
      "Ann won Chair, and so left this race.",
      "Cy won an earlier seat.",
      "Ann won Chair, and so left this race.",
      "Cy and Dee won earlier seats.",
      "5 ballots ranked nobody who was available.",
    ]
    expect tab.texts(css("#race-2 .votes")) == ["7 votes"]
    expect tab.has_text(css("#race-2"), "Cy won Trustee, and so left this race.")
  })
}

const first_figures: List<Text> = ["Cy 5, Bo 4, Eve 3, Dee 0", "Dee 5, Bo 4, Eve 3", "Bo 4, Eve 3"]

// Dee has accepted, and it's 4 March at 12:00.
fn before_cy_declines() -> Club {
  club = with_three_trustees()
  club.close()
  signed_in("Dee").send(Server.seats.accept(club.id, 1))
  skip_to(march("04T12:00"))
  club
}

test "those whom a recount leaves in an office keep their answer and their time, and aren't mailed"
    with scenarios, test_tabs {
  play(() => {
    (club, since) = (before_cy_declines(), checkpoint())
    expect shown(club, ".several li .badge") == ["Yet to answer", "Yet to answer", "Accepted"]
    club.cy.send(Server.seats.decline(club.id, 1))
    expect club.winners() == ["Ann", "Bo, Dee, Eve", "Cy"]
    expect shown(club, ".changes li") == ["Trustee: Cy → Eve", "Steward: Eve → Cy"]
    expect shown(club, ".several li .badge") == ["Yet to answer", "Accepted", "Yet to answer"]
    expect shown(club, ".limit") == [until(8), until(8), until(11), until(11)]
    expect news(since) == ["Cy: you've been elected Steward.", "Eve: you've been elected Trustee."]

    tab = club.open_tab(club.officer)
    expect figures(tab, 1) == ["Dee 5, Bo 4, Eve 3", "Bo 4, Eve 3", "Eve 7"]
    expect tab.texts(css("#race-1 .figures small"))
      == ["includes 5 passed on", "includes 4 passed on"]
    expect tab.has_text(css("#race-1"), "Cy declined this office.")
    expect tab.texts(css("#race-2 .votes")) == ["5 votes"]
    tab.click("First count")
    expect figures(tab, 1) == first_figures
    tab.close()

    ends = club.results().latest.at + 168h
    skip_to(ends - 1s)
    expect not club.is_final()
    skip_to(ends)
    expect club.is_final()
  })
}

test "a seat is vacant when all who are left have declined the office" with scenarios, test_tabs {
  play(() => {
    club = before_cy_declines()
    club.cy.send(Server.seats.decline(club.id, 1))
    wait(10s)
    skip_to(march("05T12:00"))
    since = checkpoint()
    signed_in("Eve").send(Server.seats.decline(club.id, 1))
    expect shown(club, ".holder") == ["Ann", "Bo", "Dee", "1 seat vacant", "Eve"]
    expect shown(club, ".changes li") == ["Trustee: Eve → vacant", "Steward: Cy → Eve"]
    expect shown(club, ".several li .badge") == ["Yet to answer", "Accepted"]
    expect shown(club, ".limit") == [until(8), until(8), until(12)]
    tab = club.open_tab(club.officer)
    expect figures(tab, 1) == ["Bo 7, Dee 5", "Dee 5"]
    expect tab.is_visible("Nobody is left, so 1 seat is vacant.")
    expect tab.texts(css("#race-2 .votes")) == ["7 votes", "5 votes"]
    for (count, seats) in [("Recount 1", 3), ("Recount 2", 2)] {
      tab.click(count)
      expect figures(tab, 1).size == seats
    }

    expect news(since)
      == ["Cy: after a recount, you no longer hold an office.", "Eve: you've been elected Steward."]
  })
}

test "a decline can unseat a colleague who had accepted, and both are warned of that"
    with scenarios, test_tabs {
  play(() => {
    club = Club.after_voting(
      [Contest { office: "Trustee", seats: 2, standing: "Ann, Bo, Cy, Dee" }],
      [
        Bloc { voters: 4, rankings: ["Ann, Bo"] },
        Bloc { voters: 3, rankings: ["Bo, Cy, Dee"] },
        Bloc { voters: 2, rankings: ["Cy, Dee"] },
      ],
    )
    club.close()
    (ann, bo) = (club.open_tab(club.ann), club.open_tab(club.bo))
    expect figures(ann, 0) == ["Ann 4, Bo 3, Cy 2, Dee 0", "Bo 7, Cy 2, Dee 0"]
    ann.click("Accept")
    expect ann.has_text(css("dialog"), "If a colleague or someone above you declines")
    ann.click("Take the seat")
    wait(10s)

    since = checkpoint()
    bo.click("Decline")
    expect bo.has_text(css("dialog"), "may change who holds its other seats")
    bo.click("Decline and recount")
    expect bo.texts(css(".changes li")) == ["Trustee: Ann, Bo → Cy, Dee"]
    expect figures(bo, 0) == ["Cy 5, Ann 4, Dee 0", "Dee 5, Ann 4"]
    expect news(since)[0] == "Ann: after a recount, you no longer hold an office."
  })
}

test "blank ballots fill the seats by the tie order, if there are three of them"
    with scenarios, test_tabs {
  play(() => {
    (seats, voters) = each((2, 3), (20, 3), (2, 2))
    club = Club.after_voting(
      [Contest { office: "Trustee", seats, standing: "Ann, Bo, Cy" }],
      [Bloc { voters, rankings: [""] }],
    )
    club.close()
    (tab, drawn) = (club.open_tab(club.officer), tie_order(club.ann, club.id))
    if voters == 2 {
      expect club.summary().stage is :not_counted
    } else if seats == 2 {
      expect tab.texts(css(".holder")) == drawn[..2].sorted()
      expect figures(tab, 0)
        == ["{drawn[0]} 0, {drawn[1]} 0, {drawn[2]} 0", "{drawn[1]} 0, {drawn[2]} 0"]
    } else {
      expect tab.texts(css(".holder")) == ["Ann", "Bo", "Cy", "17 seats vacant"]
      expect figures(tab, 0).size == 3 and tab.is_visible("Nobody is left, so 17 seats are vacant.")
    }
  })
}

test "four seats or more start as a line each, and each has its own minimum of votes passed on"
    with scenarios, test_tabs {
  play(() => {
    club = Club.after_voting(
      [Contest { office: "Trustee", seats: 4, standing: "Ann, Bo, Cy, Dee" }],
      [
        Bloc { voters: 2, rankings: ["Dee, Cy, Bo"] },
        Bloc { voters: 1, rankings: ["Dee"] },
        Bloc { voters: 1, rankings: ["Cy, Bo"] },
      ],
    )
    club.close()
    tab = club.open_tab(club.officer)
    expect tab.texts(css(".elected")) == ["Dee", "Cy", "Bo", "Ann"]
    expect tab.texts(css(".won-with")) == ["3 votes", "3 votes", "3 votes", "0 votes"]
    expect tab.count(css(".score")) == 0

    tab.click(css(".turn", text: "Seat 2"))
    expect tab.texts(css(".winner .name")) == ["Cy"] and tab.count(css(".figures small")) == 0
    tab.click(css(".turn", text: "Seat 3"))
    expect tab.texts(css(".figures small")) == ["includes 3 passed on"]
  })
}

test "when an office's holders answer at once, no answer is lost" with scenarios {
  play(() => {
    club = Club.after_voting(
      [Contest { office: "Trustee", seats: 3, standing: "Ann, Bo, Cy, Dee" }],
      [Bloc { voters: 3, rankings: ["Ann, Bo, Cy"] }],
    )
    club.close()
    requests = [
      club.ann.new_call(Server.seats.decline(club.id, 0)),
      club.bo.new_call(Server.seats.decline(club.id, 0)),
      club.cy.new_call(Server.seats.accept(club.id, 0)),
    ]
    simulate(only: [], () => {
      expect tasks.map_index(3, i => requests[i].send().status()) == [200, 200, 200]
    })

    expect club.winners() == ["Cy, Dee"] and club.results().answers[0] is [:accepted, :awaited(_)]
  })
}
