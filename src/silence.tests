// A winner who hasn't answered in 168 hours keeps their seat.
import server/scenarios { move_clock }
import ./account { signed_in }
import ./club { Club }
import ./elections
import ./main { play }

test "a result becomes final though no winner answers" with scenarios {
  play(() => {
    club = Club.voted()
    club.close()
    move_clock(168h)
    expect signed_in("Bo").send(Server.elections.get(club.id)).stage is :final
  })
}
