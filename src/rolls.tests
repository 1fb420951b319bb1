// Just those who are members when an election's voting opens can vote in it.
import tasks
import test_tabs { css }
import server/scenarios { TestClient, anonymous, checkpoint, wait }
import ./account
import ./main { play }
import ./people
import ./roles { Role }
import ./helpers/accounts {
  address_of, id_of, invited, joined, new_member, signed_in, use_invitation,
}
import ./helpers/club { Club, call_election, open_voting, opening, stand }
import ./helpers/pages { listing }

test "an officer can't stop a member from voting" with scenarios {
  play(() => {
    club = Club.voting()
    _ = club.officer.post_call(Server.people.set_disabled(id_of(club.officer, "Bo"), true))
    expect club.vote(club.bo, ["Bo", "", ""]) succeeds
  })
}

test "someone who is invited during the vote can't vote" with scenarios {
  play(() => {
    club = Club.voting()
    expect club.vote(new_member("Mal"), ["Ann", "", ""]) fails e and e.kind is :forbidden
  })
}

// Dee has an unused invitation, Eve is waiting, and Fay is disabled.
fn add_dee_eve_and_fay(admin: TestClient) {
  admin.send(Server.people.invite("Dee", address_of("Dee"), :member))
  _ = joined("Eve")
  admin.send(Server.people.set_disabled(invited("Fay").1, true))
}

// Cy is a member, and Gus has no account.
type Who = cy | dee | eve | fay | gus
type AccountChange = invite(Role) | withdraw | admit | set_role(Role) | set_disabled(Bool)

// It may be refused.
fn attempt(admin: TestClient, who: Who, change: AccountChange) {
  address = address_of(who.name)
  id = admin.send(Server.people.list()).first_where(it => it.email == address)?.id else "nobody"
  _ = admin.post_call(match change {
    :invite(role) => Server.people.invite(who.name, address, role)
    :withdraw => Server.people.withdraw(id)
    :admit => Server.people.admit(id)
    :set_role(role) => Server.people.set_role(id, role)
    :set_disabled(is_disabled) => Server.people.set_disabled(id, is_disabled)
  })
}

fn can_vote(club: Club, name: Str) -> Bool {
  login = anonymous().post_call(Server.account.sign_in(address_of(name), "a-password"))
  if login.status() != 200 { return false }
  club.vote(anonymous().with_login(login), ["Ann"]) catch _ { return false }
  true
}

test "whatever is done to accounts, the voters are those who were members when voting opened" (
  early: [(Who, AccountChange); 3],
  late: [(Who, AccountChange); 16],
) with scenarios {
  set_time_limit(5m)
  play(() => {
    (club, admin, since) = (Club.for_chair(), signed_in("admin"), checkpoint())
    add_dee_eve_and_fay(admin)
    for (who, change) in early { attempt(admin, who, change) }
    members = admin.send(Server.people.list())
      .filter(it => it.role is not :waiting and not it.is_disabled)
      .map(it => it.email)

    open_voting(club.officer, club.id)
    for (who, change) in late { attempt(admin, who, change) }
    wait(10s)

    invitees = admin.send(Server.people.list()).filter(it => it.is_invited and not it.is_disabled)
    for person in invitees {
      _ = use_invitation(person.name, since) catch _ {}
    }

    for who in Who.all {
      expect can_vote(club, who.name) == members.has(address_of(who.name))
    }
  })
}

fn roll_names(club: Club) -> Text? { club.cy.send(Server.rolls.names(club.id))?.join(", ") }

// Ann stands in it.
fn open_second_election(club: Club) -> Club {
  second = Club { ..club, id: call_election(club.officer, ["Chair"]) }
  second.retitle("Second")
  stand(club.ann, second.id, [0])
  open_voting(club.officer, second.id)
  second
}

test "the roll has unused invitations, and nobody who is admitted or enabled later" with scenarios {
  play(() => {
    (club, admin, since) = (Club.for_chair(), signed_in("admin"), checkpoint())
    add_dee_eve_and_fay(admin)
    expect roll_names(club) is none
    open_voting(club.officer, club.id)
    expect roll_names(club) == "Ada, Ann, Bo, Cy, Dee, Olive"

    expect admin.send(Server.people.withdraw(id_of(admin, "Dee"))) fails e
      and e.message.contains("Committee")
    expect admin.send(Server.people.invite("Dee", address_of("Dee"), :waiting)) fails e
      and e.message.contains("Committee")
    use_invitation("Dee", since)
    expect can_vote(club, "Dee")

    admin.send(Server.people.admit(id_of(admin, "Eve")))
    admin.send(Server.people.set_disabled(id_of(admin, "Fay"), false))
    for latecomer in [signed_in("Eve"), signed_in("Fay")] {
      ballot = club.ballot(latecomer, ["Ann"])
      expect latecomer.send(ballot) fails e and e.message.contains("aren't on this election's roll")
    }

    expect roll_names(club) == "Ada, Ann, Bo, Cy, Dee, Olive"
    expect roll_names(open_second_election(club)) == "Ada, Ann, Bo, Cy, Dee, Eve, Fay, Olive"
  })
}

test "nobody is shut out until each election that they can vote in has closed" with scenarios {
  play(() => {
    (club, admin) = (Club.for_chair(), signed_in("admin"))
    open_voting(club.officer, club.id)
    (other, bo) = (open_second_election(club), id_of(admin, "Bo"))
    disabling = Server.people.set_disabled(bo, true)
    expect club.officer.send(disabling) fails e and e.message.contains("Committee and Second")
    for call in [copy disabling, Server.people.set_role(bo, :waiting)] {
      expect admin.send(call) fails e and e.message.contains("Committee and Second")
    }

    for role in [Role.officer, :member] { admin.send(Server.people.set_role(bo, role)) }

    club.close()
    expect admin.send(disabling) fails e
      and e.message == "They're on the roll for Second, so that has to wait until voting closes."
    other.vote(club.bo, ["Ann"])
    other.cast_two_blanks()
    other.close()
    club.officer.send(disabling)
    expect roll_names(club) == "Ada, Ann, Bo, Cy, Olive" and roll_names(other) == roll_names(club)
  })
}

test "a roll keeps the name of an invitee who is renamed, or withdrawn afterward" with scenarios {
  play(() => {
    club = Club.for_chair()
    club.officer.send(Server.people.invite("Dee", address_of("Dee"), :member))
    open_voting(club.officer, club.id)
    club.officer.send(Server.people.invite("Zed", address_of("Dee"), :member))
    expect roll_names(club) == "Ada, Ann, Bo, Cy, Dee, Olive"
    club.close()
    club.officer.send(Server.people.withdraw(id_of(club.officer, "Dee")))
    expect roll_names(club) == "Ada, Ann, Bo, Cy, Dee, Olive"
  })
}

test "someone who is disabled just as voting opens is either off the roll or can vote"
    with scenarios {
  play(() => {
    simulate(only: [], () => {
      (club, admin, (_, di)) = (Club.for_chair(), signed_in("admin"), invited("Di"))
      requests = [
        club.officer.new_call(opening(club.officer, club.id)),
        admin.new_call(Server.people.set_disabled(di, true)),
      ]
      statuses = tasks.map_index(2, i => requests[i].send().status())
      is_listed = roll_names(club)?.contains("Di") == true
      expect statuses == [200, if is_listed { 403 } else { 200 }]
      expect can_vote(club, "Di") == is_listed
    })
  })
}

test "the page shows the roll at each stage, and tells a latecomer why they can't vote"
    with scenarios, test_tabs {
  play(() => {
    (club, late) = (Club.voting(), new_member("Eve"))
    tab = club.open_tab(late)
    expect tab.is_visible("5 on the roll")
    expect tab.texts(css(".roll li")) == ["Ada", "Ann", "Bo", "Cy", "Olive"]
    expect tab.has_text(css(".banner"), "you were admitted or enabled after that")
    expect not tab.is_visible("Fill in my ballot")
    expect listing(late.open_tab("/")) == ["Voting open", "You aren't on the roll"]

    tab.visit("/elections/{club.id}/ballot")
    expect tab.has_text(css(".alert"), "You can't vote in this election.")
    expect not tab.is_visible("Cast my ballot")

    club.cast_two_blanks()
    if each(true, false) { club.vote(club.ann, ["Ann", "", ""]) }
    club.close()
    expect club.open_tab(club.cy).texts(css(".roll li")) == ["Ada", "Ann", "Bo", "Cy", "Olive"]
  })
}
