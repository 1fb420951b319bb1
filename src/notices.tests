import test_tabs
import server/scenarios { checkpoint, set_peer, wait }
import ./elections
import ./main { play }
import ./people
import ./roles { Role }
import ./seats
import ./helpers/accounts { address_of, id_of, joined, signed_in, use_invitation }
import ./helpers/club { Club, open_voting }
import ./helpers/inboxes { news_for }
import ./helpers/pages { committee, listing }

test "members are told when voting opens, and newcomers aren't" with scenarios {
  play(() => {
    (club, _, since) = (Club.nominating(), joined("Mal"), checkpoint())
    open_voting(club.officer, club.id)
    expect news_for("Ann", since) == ["Committee: you can now cast your ballot."]
    expect news_for("Mal", since).is_empty()
  })
}

test "a count is mailed to just those whose seat it changes" with scenarios {
  play(() => {
    club = Club.voting()
    club.vote(club.ann, ["Ann", "Bo", "Cy"])
    club.cast_two_blanks()
    wait(10s)
    closed = checkpoint()
    club.close()
    expect news_for("Bo", closed) == ["Committee: you've been elected Secretary."]
    expect news_for("Olive", closed).is_empty()

    declined = checkpoint()
    club.bo.send(Server.seats.decline(club.id, 1))
    expect news_for("Ann", declined).is_empty()
    expect news_for("Bo", declined) == ["Committee: after a recount, you no longer hold an office."]
    expect news_for("Cy", declined) == ["Committee: you've been elected Secretary."]
  })
}

test "the order in which an office's seats were won makes no difference to the mail" {
  (ann, dee) = (Seat { race: 0, member: "ann" }, Seat { race: 0, member: "dee" })
  expect moved_members([], each([ann, dee], [dee, ann])) == ["ann", "dee"]
  expect moved_members([ann, dee], [dee, ann]).is_empty()
}

test "someone whose admission was taken back isn't mailed the result" with scenarios {
  play(() => {
    (club, admin) = (Club.voting(), signed_in("admin"))
    club.vote(club.ann, ["Ann", "Bo", "Cy"])
    club.cast_two_blanks()
    club.close()
    wait(10s)
    admin.send(Server.people.set_role(id_of(admin, "Bo"), :waiting))
    declined = checkpoint()
    club.ann.send(Server.seats.decline(club.id, 0))
    expect club.winners()[0] == "Bo" and news_for("Bo", declined).is_empty()
  })
}

// The relay is down while their account changes, so the notice is already waiting by then.
test "each notice goes to just those who can read the election when it's sent" with scenarios {
  set_time_limit(120s)
  play(() => {
    (club, admin) = (Club.nominating(), signed_in("admin"))
    set_peer("smtp", :down)
    open_voting(club.officer, club.id)
    topic = Topic.all[each(0..Topic.all.size)]
    match topic {
      :voting => {}
      :seat => {
        club.vote(club.ann, ["Ann", "", ""])
        club.cast_two_blanks()
        club.close()
      }
    }

    ann = id_of(admin, "Ann")
    (role, is_disabled) = (Role.all[each(0..Role.all.size)], each(false, true))
    expect admin.post_call(Server.people.set_role(ann, role)).status()
      == if topic is :voting and role is :waiting { 403 } else { 200 }
    expect admin.post_call(Server.people.set_disabled(ann, is_disabled)).status()
      == if topic is :voting and is_disabled { 403 } else { 200 }
    since = checkpoint()
    set_peer("smtp", :ok)
    wait(2m)

    can_read = club.ann.post_call(Server.elections.get(club.id)).status() == 200
    expect news_for("Ann", since).size == if can_read { 1 } else { 0 }
  })
}

test "someone with an unused invitation can vote, but is never mailed about it"
    with scenarios, test_tabs {
  play(() => {
    (club, invited_at) = (Club.for_chair(), checkpoint())
    club.officer.send(Server.people.invite("Dee", address_of("Dee"), :member))
    expect club.open_tab(club.officer).is_visible("The roll would have 6 people.")
    wait(10s)  // for the invitation

    since = checkpoint()
    open_voting(club.officer, club.id)
    expect news_for("Ann", since) == ["Committee: you can now cast your ballot."]
    expect news_for("Dee", since).is_empty()

    use_invitation("Dee", invited_at)
    dee = signed_in("Dee")
    expect listing(dee.open_tab("/")) == ["Voting open", "Vote now"]
    club.vote(dee, ["Ann"])
    wait(1h)
    expect news_for("Dee", since).is_empty()
  })
}

test "a winner's mail outlasts an outage of 48 hours but not of 80, and their time runs anyway"
    with scenarios, test_tabs {
  set_time_limit(120s)
  play(() => {
    (club, outage) = (Club.for_chair(), each(48h, 80h))
    open_voting(club.officer, club.id)
    club.vote(club.cy, ["Bo"])
    club.cast_two_blanks()
    wait(10s)  // for the mail about voting
    set_peer("smtp", :down)
    club.close()
    wait(outage)

    since = checkpoint()
    set_peer("smtp", :ok)
    wait(160h - outage)
    mailed: List<Text> = if outage == 48h { ["Committee: you've been elected Chair."] } else { [] }
    expect news_for("Bo", since) == mailed
    expect committee(club.signed_in_again()) == "Chair / Bo / Yet to answer"
  })
}
