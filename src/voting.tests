import calls { Edit }
import test_tabs { css }
import server/scenarios { becomes_true }
import ./elections
import ./main { play }
import ./offices
import ./helpers/accounts { new_member, new_officer }
import ./helpers/club { call_election, office_ids, open_voting, opening, stand, tie_order }

test "opening the vote shows everyone the tie order, and ends nominations"
    with scenarios, test_tabs {
  play(() => {
    (officer, ann) = (new_officer(), new_member("Ann"))
    id = call_election(officer, ["President", "Secretary", "Treasurer"])
    expect open_voting(officer, id) fails e and e.message.contains("until someone is standing")
    stand(ann, id, [0, 1])
    for name in ["Bo", "Cy"] { stand(new_member(name), id, [1]) }

    (office, tab) = (officer.open_tab("/elections/{id}"), ann.open_tab("/elections/{id}"))
    expect office.is_visible("With nobody standing, Treasurer would be left vacant.")
    expect not tab.is_visible("Open voting") and not tab.is_visible("Set up")
    expect ann.send(opening(officer, id)) fails e and e.kind is :forbidden
    office.click("Open voting")
    office.click("Publish the ballot")

    expect becomes_true(15s, () => tab.texts(css("[aria-current=step]")) == ["Voting"])
    expect tab.texts(css(".tie-order li")) == tie_order(ann, id)
    expect tie_order(ann, id).sorted() == ["Ann", "Bo", "Cy"]
    expect not tab.is_visible("Withdraw from President") and not office.is_visible("Set up")
  })
}

test "once voting has opened, nothing on the paper can be changed or drawn again" with scenarios {
  play(() => {
    (officer, _) = (new_officer(), new_member("Ann"))
    id = call_election(officer, ["President", "Secretary"])
    ids = office_ids(officer, id)
    stand(officer, id, [0])
    open_voting(officer, id)

    expect open_voting(officer, id) fails e and e.message.contains("Voting has already opened")
    replies = [
      officer.post_call(Server.offices.add(id, "Treasurer")),
      officer.post_call(Server.offices.remove(id, ids[0])),
      officer.post_call(Server.offices.reorder(id, Seen.of(ids), ids.reversed())),
      officer.post_call(Server.elections.delete(id)),
      officer.post_call(Server.nominations.set_standing(id, ids[0], false)),
      officer.post_call(Server.nominations.set_statement(id, Edit.of("", "Late news"))),
    ]
    for reply in replies { expect reply.contains("Voting has already opened") }
  })
}

test "voting doesn't open on a list of candidates that the officer hasn't seen" with scenarios {
  play(() => {
    officer = new_officer()
    id = call_election(officer, ["President"])
    stand(officer, id, [0])
    seen = Seen.of(officer.send(Server.voting.proposal(id)).lineup)
    stand(new_member("Ann"), id, [0])
    expect officer.send(Server.voting.open(id, seen, none)) fails e
      and e.code == "changed_elsewhere"
  })
}

test "the tie order is drawn afresh for each election" with scenarios {
  play(() => {
    (officer, ann) = (new_officer(), new_member("Ann"))
    var drawn = Set<List<Text>>()
    for _ in 0..40 {
      id = call_election(officer, ["President"])
      stand(officer, id, [0])
      stand(ann, id, [0])
      open_voting(officer, id)
      drawn.add(tie_order(ann, id))
      if drawn.size == 2 { break }
    }

    expect drawn.size == 2
  })
}
