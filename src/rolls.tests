// Just those who are members when an election's voting opens can vote in it.
import server/scenarios { Checkpoint, TestClient, anonymous, checkpoint, wait }
import ./account { address_of, joined, mailed_code, signed_in }
import ./club { Club, new_member, open_voting }
import ./main { play }
import ./people { id_of, invited }
import ./reset
import ./roles { Role }

test "an officer can't stop a member from voting" with scenarios {
  play(() => {
    club = Club.voting()
    _ = club.officer.post_call(Server.people.set_disabled(id_of(club.officer, "Bo"), true))
    expect club.vote(club.bo, ["Bo", "", ""]) succeeds
  })
}

test "someone who is invited during the vote can't vote" with scenarios {
  play(() => {
    club = Club.voting()
    expect club.vote(new_member("Mal"), ["Ann", "", ""]) fails e and e.kind is :forbidden
  })
}

// Dee has an unused invitation, Eve is waiting, and Fay is disabled.
fn add_dee_eve_and_fay(admin: TestClient) {
  admin.send(Server.people.invite("Dee", address_of("Dee"), :member))
  _ = joined("Eve")
  admin.send(Server.people.set_disabled(invited("Fay").1, true))
}

fn use_invitation(name: Str, since: Checkpoint) {
  anonymous().send(Server.reset.set_password(mailed_code(name, since), "a-password"))
}

// Cy is a member, and Gus has no account.
type Who = cy | dee | eve | fay | gus
type AccountChange = invite(Role) | withdraw | admit | set_role(Role) | set_disabled(Bool)

// It may be refused.
fn attempt(admin: TestClient, who: Who, change: AccountChange) {
  address = address_of(who.name)
  id = admin.send(Server.people.list()).first_where(it => it.email == address)?.id else "nobody"
  _ = admin.post_call(match change {
    :invite(role) => Server.people.invite(who.name, address, role)
    :withdraw => Server.people.withdraw(id)
    :admit => Server.people.admit(id)
    :set_role(role) => Server.people.set_role(id, role)
    :set_disabled(is_disabled) => Server.people.set_disabled(id, is_disabled)
  })
}

fn can_vote(club: Club, name: Str) -> Bool {
  login = anonymous().post_call(Server.account.sign_in(address_of(name), "a-password"))
  if login.status() != 200 { return false }
  club.vote(anonymous().with_login(login), ["Ann"]) catch _ { return false }
  true
}

test "whatever is done to accounts, the voters are those who were members when voting opened" (
  early: [(Who, AccountChange); 3],
  late: [(Who, AccountChange); 16],
) with scenarios {
  set_time_limit(5m)
  play(() => {
    (club, admin, since) = (Club.for_chair(), signed_in("admin"), checkpoint())
    add_dee_eve_and_fay(admin)
    for (who, change) in early { attempt(admin, who, change) }
    members = admin.send(Server.people.list())
      .filter(it => it.role is not :waiting and not it.is_disabled)
      .map(it => it.email)

    open_voting(club.officer, club.id)
    for (who, change) in late { attempt(admin, who, change) }
    wait(10s)

    invitees = admin.send(Server.people.list()).filter(it => it.is_invited and not it.is_disabled)
    for person in invitees {
      _ = use_invitation(person.name, since) catch _ {}
    }

    for who in Who.all {
      expect can_vote(club, who.name) == members.has(address_of(who.name))
    }
  })
}
