// Just those who are members when an election's voting opens can vote in it.
import server/scenarios
import ./club { Club, new_member }
import ./main { play }
import ./people { id_of }

test "an officer can't stop a member from voting" with scenarios {
  play(() => {
    club = Club.voting()
    _ = club.officer.post_call(Server.people.set_disabled(id_of(club.officer, "Bo"), true))
    expect club.vote(club.bo, ["Bo", "", ""]) succeeds
  })
}

test "someone who is invited during the vote can't vote" with scenarios {
  play(() => {
    club = Club.voting()
    expect club.vote(new_member("Mal"), ["Ann", "", ""]) fails e and e.kind is :forbidden
  })
}
