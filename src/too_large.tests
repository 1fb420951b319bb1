// Elections that are too large to finish.
import server/scenarios { TestClient, checkpoint, wait }
import ./club { Club, new_member, office_ids, open_voting, opening, stand }
import ./elections
import ./main { play }
import ./nominations
import ./offices
import ./people
import ./rolls
import ./voting

fn with_offices(offices: Size, seats: Int) -> Club {
  club = Club.electing([])
  for number in 0..offices {
    club.officer.send(Server.offices.add(club.id, "Office {number}", seats))
  }

  club
}

// Each is a new member, who stands for every office.
fn new_candidates(club: Club, how_many: Size) -> List<TestClient> {
  every_office = List.filled_by(office_ids(club.officer, club.id).size, position => Int(position))
  List.filled_by(how_many, number => {
    member = new_member("Member {number}")
    stand(member, club.id, every_office)
    member
  })
}

// An unused invitation is enough to be on the roll.
fn raise_roll_to(club: Club, voters: Int) {
  for number in club.officer.send(Server.voting.proposal(club.id)).voters..voters {
    club.officer.send(Server.people.invite("Guest {number}", "guest{number}@example.com", :member))
  }
}

// Gives the reason, having checked that nothing changed.
fn refusal(club: Club) -> Text {
  wait(1m)  // for the invitations to go out
  since = checkpoint()
  reply = club.officer.post_call(opening(club.officer, club.id))
  expect reply.status() == 400
  expect club.ann.send(Server.elections.get(club.id)).stage is :nominating
  expect club.ann.send(Server.rolls.names(club.id)) is none
  expect club.ann.send(Server.voting.poll(club.id)) is none
  wait(1m)
  expect since.outgoing_calls("MAIL").is_empty()
  reply.text_at("message")
}

test "200 can't stand for each of ten offices, but voting opens once all but 40 withdraw"
    with scenarios {
  set_time_limit(5m)
  play(() => {
    club = with_offices(10, seats: 1)
    candidates = new_candidates(club, 200)
    raise_roll_to(club, 1_000)
    expect refusal(club).contains("2,000 candidates")

    for office in office_ids(club.officer, club.id) {
      for member in candidates[40..] {
        member.send(Server.nominations.set_standing(club.id, office, false))
      }
    }

    open_voting(club.officer, club.id)
    expect club.ann.send(Server.rolls.names(club.id))?.size == 1_000
  })
}
