import test_tabs { css }
import server/scenarios { anonymous, kill, start, wait }
import ./main { play }
import ./helpers/accounts { joined }
import ./helpers/club { Club, poll_of }

test "a member ranks candidates, votes, and is never shown that ballot again"
    with scenarios, test_tabs {
  play(() => {
    club = Club.voting()
    tab = club.open_tab(club.bo)
    tab.click("Fill in my ballot")
    for name in ["Cy", "Ann", "Bo"] { tab.click("Rank {name} for Secretary") }
    tab.click("Unrank Ann for Secretary")
    expect tab.texts(css("#race-1 .ranked .name")) == ["Cy", "Bo"]
    expect tab.texts(css("#race-1 .place")) == ["1", "2"] and tab.is_visible("2 of 3 ranked")

    tab.click("Cast my ballot")
    expect tab.is_visible("Leave President and Treasurer blank?")
    tab.click("Keep ranking")
    tab.click("Back")
    expect tab.browser_messages().any(message => message.contains("hasn't been cast"))
    expect poll_of(club.bo, club.id).ballots_cast == 0
    tab.click("Cast my ballot")
    tab.click("Cast it anyway")
    expect tab.is_visible("You've voted") and tab.is_visible("1 ballot cast so far.")
    expect club.open_tab(club.ann).is_visible("Voting is open")

    tab.click("Replace my ballot")
    expect tab.count(css(".ranked")) == 0
    expect tab.is_visible("You've already voted. This ballot will replace all of that one.")
  })
}

test "a ballot is cast once, whatever the network does" with scenarios, test_tabs {
  play(() => {
    club = Club.voting()
    tab = club.bo.open_tab("/elections/{club.id}/ballot")
    tab.click("Cast my ballot")
    tab.set_network(each(:lost_request(1), :lost_reply(1), :repeat(5s)))
    tab.click("Cast it anyway")
    wait(45s)
    expect tab.is_visible("You've voted") and tab.is_visible("1 ballot cast so far.")
  })
}

test "a ballot that was held up doesn't replace a newer one, even after a restart" with scenarios {
  play(() => {
    club = Club.voting()
    held_up = club.ballot(club.bo, ["Ann", "", ""])
    club.vote(club.bo, ["Bo", "", ""])
    kill()
    start([])
    expect club.bo.send(held_up) fails e and e.message.contains("voted from another screen")
    club.vote(club.bo, ["Ann", "", ""])
    expect poll_of(club.bo, club.id).ballots_cast == 1
  })
}

test "a spoiled ballot is refused, and so is a stranger's" with scenarios {
  play(() => {
    club = Club.voting()
    spoiled: List<List<Str>> = [["Ann, Ann", "", ""], ["Cy", "", ""], ["Ann"]]
    for rankings in spoiled {
      expect club.vote(club.bo, rankings) fails e and e.message.contains("Rank only")
    }

    sound = club.ballot(club.bo, ["Ann", "", ""])
    expect joined("mal").send(sound) fails e and e.message.contains("admit you first")
    expect anonymous().send(sound) fails e and e.kind is :signed_out
    expect poll_of(club.bo, club.id).ballots_cast == 0
  })
}
