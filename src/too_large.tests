// Elections that are too large to finish.
import test_tabs { css }
import server/scenarios { TestClient, checkpoint, wait }
import ./main { play }
import ./nominations
import ./offices
import ./people
import ./rolls
import ./voting
import ./helpers/accounts { address_of, id_of, new_member }
import ./helpers/club { Club, office_ids, open_voting, opening, stand }

const too_large = "This election is too large to open."
const per_office = "candidates, counting each once per office that they stand for, and the limit is"
const per_seat = "candidates, counting each once per seat that they stand for, and the limit is"

fn with_offices(offices: Size, seats: Int) -> Club {
  club = Club.electing([])
  for number in 0..offices {
    club.officer.send(Server.offices.add(club.id, "Office {number}", seats))
  }

  club
}

// Each is a new member, who stands for every office.
fn new_candidates(club: Club, how_many: Size) -> List<TestClient> {
  every_office = List.filled_by(office_ids(club.officer, club.id).size, position => Int(position))
  List.filled_by(how_many, number => {
    member = new_member("Member {number}")
    stand(member, club.id, every_office)
    member
  })
}

// An unused invitation is enough to be on the roll.
fn raise_roll_to(club: Club, voters: Int) {
  for number in club.officer.send(Server.voting.proposal(club.id)).voters..voters {
    name = "Guest {number}"
    club.officer.send(Server.people.invite(name, address_of(name), :member))
  }
}

// Gives the reason, having checked that nothing changed.
fn refusal(club: Club) -> Text {
  wait(1m)  // for the invitations to go out
  since = checkpoint()
  reply = club.officer.post_call(opening(club.officer, club.id))
  expect reply.status() == 400
  expect club.summary().stage is :nominating
  expect club.ann.send(Server.rolls.names(club.id)) is none
  expect club.ann.send(Server.voting.poll(club.id)) is none
  wait(1m)
  expect since.outgoing_calls("MAIL").is_empty()
  reply.text_at("message")
}

test "200 can't stand for each of ten offices, but voting opens once all but 40 withdraw"
    with scenarios {
  set_time_limit(5m)
  play(() => {
    club = with_offices(10, seats: 1)
    candidates = new_candidates(club, 200)
    raise_roll_to(club, 1_000)
    expect refusal(club)
      == "{too_large} It has 2,000 {per_office} 400. It has 2,000 {per_seat} 1,200."

    for office in office_ids(club.officer, club.id) {
      for member in candidates[40..] {
        member.send(Server.nominations.set_standing(club.id, office, false))
      }
    }

    open_voting(club.officer, club.id)
    expect club.ann.send(Server.rolls.names(club.id))?.size == 1_000
  })
}

test "one over the limit on candidates, or on seats, doesn't open" with scenarios {
  set_time_limit(2m)
  play(() => {
    (seats, most) = if each(true, false) { (1, 40) } else { (20, 6) }
    club = with_offices(10, seats: seats)
    _ = new_candidates(club, most)
    club.officer.send(Server.offices.add(club.id, "Steward"))
    stand(club.ann, club.id, [10])
    over: Text = if seats == 1 { "401 {per_office} 400" } else { "1,201 {per_seat} 1,200" }
    expect refusal(club) == "{too_large} It has {over}."

    // Someone who is left off the paper doesn't count.
    club.set_disabled("Ann", true)
    open_voting(club.officer, club.id)
  })
}

test "the officer sees that there are too many offices, and can open once one is removed"
    with scenarios, test_tabs {
  play(() => {
    club = with_offices(51, seats: 1)
    stand(club.ann, club.id, [0])
    (tab, reason) = (club.open_tab(club.officer), refusal(club))
    expect reason == "{too_large} It has 51 offices, and the limit is 50."
    expect tab.is_visible(reason) and tab.is_disabled("Open voting")

    for step in ["Set up", "Remove Office 50", "Remove", "Done"] { tab.click(step) }
    expect not tab.is_visible(reason)
    tab.click("Open voting")
    tab.click("Publish the ballot")
    expect tab.texts(css("[aria-current=step]")) == ["Voting"]
  })
}

test "one over the limit on the roll doesn't open, in a by-election as in any other"
    with scenarios {
  set_time_limit(2m)
  play(() => {
    club = Club.final_with_vacancies().call_by_election()
    stand(club.cy, club.id, [0])
    raise_roll_to(club, 1_501)
    expect refusal(club) == "{too_large} It has 1,501 people on the roll, and the limit is 1,500."

    club.officer.send(Server.people.withdraw(id_of(club.officer, "Guest 1500")))
    open_voting(club.officer, club.id)
  })
}
