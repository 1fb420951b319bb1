import test_tabs
import server/scenarios { becomes_true, checkpoint }
import ./account
import ./elections
import ./main { play }
import ./people
import ./helpers/accounts { id_of, invited, joined, signed_in, use_invitation }

test "an admin invites someone as an officer, demotes them, and disables them"
    with scenarios, test_tabs {
  play(() => {
    (office, since) = (signed_in("admin").open_tab("/account"), checkpoint())
    office.click("People")
    office.click("Invite someone")
    office.type("Their name", "ann")
    office.type("Their email", "ann@example.com")
    office.type("Their role", "officer")
    office.click("Invite")
    use_invitation("ann", since)

    ann = signed_in("ann")
    expect ann.send(Server.people.list()).size == 2
    office.click("Change ann@example.com")
    office.click("Make member")
    expect ann.send(Server.people.list()) fails e and e.kind is :forbidden
    office.click("Change ann@example.com")
    office.click("Disable")
    expect ann.send(Server.people.list()) fails e and e.kind is :signed_out
  })
}

test "an officer can't give a role, or change their equals or an admin" with scenarios {
  play(() => {
    ((ann, _), _) = (invited("ann", :officer), invited("bo", :officer))
    inviting = Server.people.invite("cy", "cy@example.com", :officer)
    expect ann.send(inviting) fails e and e.kind is :forbidden
    for person in ann.send(Server.people.list()) {
      expect ann.send(Server.people.set_disabled(person.id, true)) fails e and e.kind is :forbidden
    }
  })
}

test "an admin can disable another, even the first, but not themselves" with scenarios {
  play(() => {
    ((ann, ann_id), first) = (invited("ann", :admin), signed_in("admin"))
    ann.send(Server.people.set_disabled(id_of(ann, "admin"), true))
    expect first.send(Server.people.list()) fails e and e.kind is :signed_out
    expect ann.send(Server.people.set_disabled(ann_id, true)) fails e and e.kind is :forbidden
  })
}

test "a newcomer sees no election until an officer admits them" with scenarios, test_tabs {
  play(() => {
    ((officer, _), (member, _), newcomer) =
      (invited("olive", :officer), invited("ann"), joined("bo"))
    (office, tab) = (officer.open_tab("/people"), newcomer.open_tab("/"))
    expect tab.is_visible("You're nearly in")
    expect office.is_visible("3 can vote · 1 waiting to be admitted")

    admitting = Server.people.admit(id_of(officer, "bo"))
    expect newcomer.send(admitting) fails e and e.kind is :forbidden
    expect member.send(admitting) fails e and e.kind is :forbidden
    expect newcomer.send(Server.elections.list()) fails e and e.kind is :forbidden

    office.click("Admit bo@example.com")
    expect office.is_visible("4 can vote · 0 waiting to be admitted")
    expect becomes_true(15s, () => tab.is_visible("No elections yet"))
  })
}

test "the first admin has the name from the settings, so they can stand under it" with scenarios {
  play(() => {
    expect signed_in("admin").send(Server.account.my_name()) == "Ada"
  })
}
