import server/scenarios { checkpoint, set_peer, wait }
import ./elections
import ./main { play }
import ./people
import ./roles { Role }
import ./seats
import ./helpers/accounts { id_of, joined, signed_in }
import ./helpers/club { Club, open_voting }
import ./helpers/inboxes { news_for }

test "members are told when voting opens, and newcomers aren't" with scenarios {
  play(() => {
    (club, _, since) = (Club.nominating(), joined("Mal"), checkpoint())
    open_voting(club.officer, club.id)
    expect news_for("Ann", since) == ["Committee: you can now cast your ballot."]
    expect news_for("Mal", since).is_empty()
  })
}

test "a count is mailed to just those whose seat it changes" with scenarios {
  play(() => {
    club = Club.voting()
    club.vote(club.ann, ["Ann", "Bo", "Cy"])
    club.cast_two_blanks()
    wait(10s)
    closed = checkpoint()
    club.close()
    expect news_for("Bo", closed) == ["Committee: you've been elected Secretary."]
    expect news_for("Olive", closed).is_empty()

    declined = checkpoint()
    club.bo.send(Server.seats.decline(club.id, 1))
    expect news_for("Ann", declined).is_empty()
    expect news_for("Bo", declined) == ["Committee: after a recount, you no longer hold an office."]
    expect news_for("Cy", declined) == ["Committee: you've been elected Secretary."]
  })
}

test "the order in which an office's seats were won makes no difference to the mail" {
  (ann, dee) = (Seat { race: 0, member: "ann" }, Seat { race: 0, member: "dee" })
  expect moved_members([], each([ann, dee], [dee, ann])) == ["ann", "dee"]
  expect moved_members([ann, dee], [dee, ann]).is_empty()
}

test "someone whose admission was taken back isn't mailed the result" with scenarios {
  play(() => {
    (club, admin) = (Club.voting(), signed_in("admin"))
    club.vote(club.ann, ["Ann", "Bo", "Cy"])
    club.cast_two_blanks()
    club.close()
    wait(10s)
    admin.send(Server.people.set_role(id_of(admin, "Bo"), :waiting))
    declined = checkpoint()
    club.ann.send(Server.seats.decline(club.id, 0))
    expect club.winners()[0] == "Bo" and news_for("Bo", declined).is_empty()
  })
}

// The relay is down while their account changes, so the notice is already waiting by then.
test "each notice goes to just those who can read the election when it's sent" with scenarios {
  set_time_limit(120s)
  play(() => {
    (club, admin) = (Club.nominating(), signed_in("admin"))
    set_peer("smtp", :down)
    open_voting(club.officer, club.id)
    topic = Topic.all[each(0..Topic.all.size)]
    match topic {
      :voting => {}
      :seat => {
        club.vote(club.ann, ["Ann", "", ""])
        club.cast_two_blanks()
        club.close()
      }
    }

    ann = id_of(admin, "Ann")
    (role, is_disabled) = (Role.all[each(0..Role.all.size)], each(false, true))
    expect admin.post_call(Server.people.set_role(ann, role)).status()
      == if topic is :voting and role is :waiting { 403 } else { 200 }
    expect admin.post_call(Server.people.set_disabled(ann, is_disabled)).status()
      == if topic is :voting and is_disabled { 403 } else { 200 }
    since = checkpoint()
    set_peer("smtp", :ok)
    wait(2m)

    can_read = club.ann.post_call(Server.elections.get(club.id)).status() == 200
    expect news_for("Ann", since).size == if can_read { 1 } else { 0 }
  })
}
