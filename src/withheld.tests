// Once a seat is won with one or two votes, the office's later seats show no figures.
import test_tabs { css }
import server/scenarios
import server/two_worlds
import ./main { play }
import ./seats
import ./helpers/accounts { signed_in }
import ./helpers/club { Bloc, Club, Contest }
import ./helpers/pages { figures }

// Three ballots rank Bo alone, and Dee's has `ranking`.
fn with_lone_ranking(ranking: Str) -> Club {
  Club.after_voting(
    [Contest { office: "Trustee", seats: 4, standing: "Ann, Bo, Cy, Dee, Eve" }],
    [Bloc { voters: 3, rankings: ["Bo"] }, Bloc { voters: 1, rankings: [ranking] }],
  )
}

test "the seats after one that's won with one vote are listed by name, with no figures"
    with scenarios, test_tabs {
  play(() => {
    club = with_lone_ranking("Eve, Dee, Ann")
    club.close()
    tab = club.open_tab(signed_in("admin"))
    expect tab.texts(css(".elected")) == ["Bo", "Eve"]
    expect tab.texts(css(".votes")).filter(it => it != "0 votes") == ["3 votes", "1 vote", "1 vote"]
    expect tab.count(css(".votes")) == 9
    expect tab.texts(css(".withheld .name")) == ["Ann", "Dee"]
    expect tab.has_text(css(".withheld"), "Seat 2 was won with just one or two votes")

    club.bo.send(Server.seats.decline(club.id, 0))
    tab.reload()
    expect figures(tab, 0) is [only] and only.starts_with("Eve 1, ")
    expect tab.texts(css(".withheld .name")) == ["Ann", "Cy", "Dee"]
    expect tab.texts(css(".changes li")) == ["Trustee: Bo → Cy"]
    tab.click("First count")
    expect figures(tab, 0).size == 2 and tab.texts(css(".withheld .name")) == ["Ann", "Dee"]
  })
}

test "a seat that's won with two votes withholds the rest of its own office, and no other"
    with scenarios, test_tabs {
  play(() => {
    club = Club.after_voting(
      [
        Contest { office: "Trustee", seats: 3, standing: "Ann, Bo" },
        Contest { office: "Steward", seats: 2, standing: "Ann, Bo, Cy, Dee" },
      ],
      [Bloc { voters: 2, rankings: ["Bo", "Dee, Cy"] }, Bloc { voters: 1, rankings: ["", "Dee"] }],
    )
    club.close()
    tab = club.open_tab(club.officer)
    expect figures(tab, 0) == ["Bo 2, Ann 0"] and figures(tab, 1) == ["Dee 3, Cy 0", "Cy 2"]
    expect tab.texts(css(".withheld .name")) == ["Ann"]
    expect tab.is_visible("Nobody is left, so 1 seat is vacant.")
    expect tab.has_text(css("#race-1"), "Ann and Bo won Trustee, and so left this race.")
  })
}

// two_worlds needs the secret's owner to see a difference, so in one world she has a later receipt.
test "no reply tells the order in which the withheld seats were won" with scenarios {
  set_time_limit(5m)
  two_worlds.run(play, worlds => {
    (club, dee) = (with_lone_ranking(""), signed_in("Dee"))
    _ = worlds.secretly_either(
      owner: dee,
      outsiders: [club.ann, signed_in("admin")],
      () => dee.post_call(club.ballot(dee, ["Eve, Dee, Ann"])),
      () => {
        club.vote(dee, [""])
        dee.post_call(club.ballot(dee, ["Eve, Ann, Dee"]))
      },
    )
    club.close()
    club.ann.send(Server.seats.accept(club.id, 0))
    club.bo.send(Server.seats.decline(club.id, 0))
  })
}
