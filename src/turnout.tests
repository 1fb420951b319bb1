// An election with fewer than three ballots isn't counted.
import server/scenarios
import ./club { Club, open_voting }
import ./main { play }
import ./results

test "closing after one ballot doesn't show what's on it" with scenarios {
  play(() => {
    club = Club.for_chair()
    open_voting(club.officer, club.id)
    club.vote(club.cy, ["Bo, Ann"])
    club.close()
    expect club.officer.send(Server.results.get(club.id)) is none
  })
}
