import calls { Edit, ExportCall }
import server/access_test { Customer }
import server/scenarios { Reply, TestClient, anonymous }
import server/two_worlds
import ./by_elections
import ./closing
import ./elections
import ./main { play }
import ./nominations
import ./people
import ./results
import ./rolls
import ./seats
import ./voting
import ./helpers/accounts { invited, joined, signed_in }
import ./helpers/club { Club, call_election, office_ids, open_voting, stand }

// This finds each export by itself, and fails if one serves someone whose role is too low. Members
// share the club's elections, so the routes that they use are listed as shared.
test "each route keeps users apart" with scenarios {
  set_time_limit(5m)
  access_test.run(play, set_up_users, [
    :shared("/_calls/account/join"),
    :shared("/_calls/reset/*"),
    :shared("/_calls/elections/list"),
    :shared("/_calls/elections/get"),
    :shared("/_calls/by_elections/related"),
    :shared("/_calls/nominations/*"),
    :shared("/_calls/voting/poll"),
    :shared("/_calls/ballots/cast"),
    :shared("/_calls/results/get"),
    :shared("/_calls/rolls/names"),
    :shared("/_calls/seats/*"),
  ])
}

test "neither a newcomer nor a visitor can read an election or take part" with scenarios {
  play(() => {
    club = Club.counted()
    open_id = call_election(club.officer, ["President"])
    president = copy office_ids(club.officer, open_id)[0]
    for (outsider, status) in [(joined("mal"), 403), (anonymous(), 401)] {
      replies = [
        outsider.post_call(Server.elections.get(club.id)),
        outsider.post_call(Server.nominations.slate(club.id)),
        outsider.post_call(Server.voting.poll(club.id)),
        outsider.post_call(Server.results.get(club.id)),
        outsider.post_call(Server.rolls.names(club.id)),
        outsider.post_call(Server.by_elections.related(club.id)),
        outsider.post_call(Server.by_elections.call(club.id)),
        outsider.post_call(Server.seats.decline(club.id, 0)),
        outsider.post_call(Server.nominations.set_standing(open_id, president, true)),
      ]
      for reply in replies { expect reply.status() == status }
    }
  })
}

// The first test lets a `:shared` route send anything. Each of those below plays a scene twice,
// changing only a secret, and fails if any route then sends an outsider something different.
test "only an officer can tell what a member's email address is" with scenarios {
  set_time_limit(5m)
  two_worlds.run(play, worlds => {
    (admin, (bo, _)) = (signed_in("admin"), invited("bo"))
    _ = worlds.secretly_either(
      owner: admin,
      outsiders: [bo, anonymous()],
      () => admin.post_call(Server.people.invite("Ann", "ann@example.com", :member)),
      () => admin.post_call(Server.people.invite("Ann", "amy@example.com", :member)),
    )

    // That puts her on a roll.
    id = call_election(admin, ["President"])
    stand(bo, id, [0])
    open_voting(admin, id)
  })
}

// Cy is an outsider here, though one of the ballots is her own. two_worlds needs the secret's owner
// to see a difference, and no ballot makes one, so in one world Bo votes again for a later receipt.
test "while voting is open, nobody can tell how a member voted, even they" with scenarios {
  set_time_limit(5m)
  two_worlds.run(
    play,
    worlds => {
      club = Club.voting()
      outsiders = [copy club.cy, copy club.officer, signed_in("admin")]
      _ = worlds.secretly_either(
        owner: club.bo,
        outsiders: outsiders,
        () => vote_differently(club, club.cy, club.bo),
        () => {
          club.vote(club.cy, ["Bo", "", "Ann, Cy"])
          vote_differently(club, club.bo, club.bo)
        },
      )

      expect statuses(outsiders, Server.seats.accept(club.id, 0)) == [400, 400, 400]
      expect statuses(outsiders, Server.seats.decline(club.id, 0)) == [400, 400, 400]
    },
    except: ["POST /_calls/closing/close_now"],
  )
}

test "the roll doesn't tell who has voted" with scenarios {
  set_time_limit(5m)
  two_worlds.run(play, worlds => {
    club = Club.voting()
    _ = worlds.secretly_either(
      owner: club.bo,
      outsiders: [club.ann],
      () => club.bo.post_call(club.ballot(club.bo, ["Ann", "", ""])),
      () => club.cy.post_call(club.ballot(club.cy, ["Ann", "", ""])),
    )
  })
}

test "after the count, nobody can tell which voter cast which ballot" with scenarios {
  set_time_limit(5m)
  two_worlds.run(play, worlds => {
    club = Club.voting()
    club.cast_two_blanks()
    _ = worlds.secretly_either(
      owner: club.bo,
      outsiders: [club.ann, club.officer, signed_in("admin")],
      () => vote_differently(club, club.bo, club.cy),
      () => vote_differently(club, club.cy, club.bo),
    )
    club.close()
  })
}

// Closing is left out while voting is open, above, since it rightly shows those worlds' different
// totals. Here every count has the same totals, and both calls are made in the scene.
test "closing and declining don't tell who cast which ballot, whether or not they're refused"
    with scenarios {
  set_time_limit(5m)
  two_worlds.run(play, worlds => {
    club = Club.voting()
    outsiders = [copy club.ann, copy club.officer]
    for voter in outsiders { club.vote(voter, ["Ann", "Ann", "Ann"]) }
    _ = worlds.secretly_either(
      owner: club.bo,
      outsiders: outsiders,
      () => vote_differently(club, club.bo, club.cy),
      () => vote_differently(club, club.cy, club.bo),
    )

    (close, decline) = (Server.closing.close_now(club.id), Server.seats.decline(club.id, 0))
    expect statuses(outsiders, Server.closing.close_now("gone")) == [403, 404]
    expect statuses(outsiders, decline) == [400, 400]
    expect statuses(outsiders, close) == [403, 200]
    expect statuses(outsiders, close) == [403, 400]
    expect statuses(outsiders, decline) == [200, 403]
    expect statuses(outsiders, decline) == [403, 403]
    expect statuses(outsiders, Server.seats.accept(club.id, 1)) == [200, 403]
    expect statuses(outsiders, Server.seats.decline(club.id, 1)) == [400, 403]
  })
}

fn statuses(callers: [TestClient], call: ExportCall<()>) -> List<Int> {
  callers.map(caller => caller.post_call(call).status())
}

fn vote_differently(club: Club, one: TestClient, other: TestClient) -> Reply {
  _ = one.post_call(club.ballot(one, ["Ann", "Bo, Cy", ""]))
  other.post_call(club.ballot(other, ["Bo, Ann", "", "Cy"]))
}

// List what a lower role may use after `except`, so that a route that's added later is refused too.
const only_for_admins = """
  /_calls/people/* except /_calls/people/list /_calls/people/invite /_calls/people/withdraw
  /_calls/people/set_disabled /_calls/people/admit
  """

const only_for_members =
  "/_calls/* except /_calls/account/* /_calls/reset/* /_calls/session /_calls/sign_out"

// This is called for each of two users, on one server. If the test can't make an export work, it
// prints a line to add here, and a release waits for that.
fn set_up_users(name: Str) -> Customer {
  (user, signed_out, admin) = (invited(name).0, joined("old-{name}"), signed_in("admin"))
  expect signed_out.post("/_calls/sign_out", "").status() == 204
  ((clerk, _), (leaver, leaver_id)) =
    (invited("clerk-{name}", :officer), invited("left-{name}", :officer))
  id = call_election(admin, ["President"])
  _ = user.send(Server.nominations.set_statement(id, Edit.of("", "Vote for me.")))
  Customer {
    people: [user],
    staff: [copy admin, copy clerk],  // They may see every user's data.
    staff_only: [
      "/_calls/people/*", "/_calls/elections/create", "/_calls/elections/describe",
      "/_calls/elections/delete", "/_calls/offices/*", "/_calls/voting/open",
      "/_calls/voting/proposal", "/_calls/closing/*", "/_calls/by_elections/call",
    ],
    refused: [
      (signed_out, "/_calls/account/my_name"),
      (clerk, only_for_admins),
      (joined("new-{name}"), only_for_members),
    ],
    leavers: [(leaver, admin.new_call(Server.people.set_disabled(leaver_id, true)))],
  }
}
