// Only those on the roll go on the ballot paper.
import server/scenarios
import ./club { Club, open_voting }
import ./main { play }
import ./people { id_of }

test "someone who was disabled before voting opened isn't elected" with scenarios {
  play(() => {
    club = Club.for_chair()
    club.officer.send(Server.people.set_disabled(id_of(club.officer, "Bo"), true))
    open_voting(club.officer, club.id)
    club.vote(club.cy, ["Bo, Ann"])
    club.cast_two_blanks()
    club.close()
    expect club.winners() == ["Ann"]
  })
}
