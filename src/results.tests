import tasks
import server/scenarios { kill, start }
import ./closing
import ./main { play }
import ./helpers/accounts { new_member }
import ./helpers/club { Club, call_election, open_voting, poll_of, stand }

test "nothing is counted until an officer closes the vote, and nobody votes after that"
    with scenarios {
  play(() => {
    club = Club.nominating()
    expect club.close() fails e and e.message == "Voting hasn't opened yet."
    open_voting(club.officer, club.id)
    club.vote(club.ann, ["Ann", "Bo", "Cy"])
    club.cast_two_blanks()
    expect club.officer.send(Server.results.get(club.id)) is none
    expect club.ann.send(Server.closing.close_now(club.id)) fails e and e.kind is :forbidden

    club.close()
    kill()
    start([])
    expect club.vote(each(club.ann, club.bo), ["Bo", "", ""]) fails e
      and e.message == "Voting has closed."
    expect club.close() fails e and e.message == "Voting has closed."
    expect club.winners() == ["Ann", "Bo", "Cy"]
  })
}

test "only each voter's last ballot in this election is counted" with scenarios {
  play(() => {
    club = Club.voting()
    other = Club { ..club, id: call_election(club.officer, ["President"]) }
    stand(club.ann, other.id, [0])
    open_voting(club.officer, other.id)
    for voter in [copy club.ann, copy club.bo] { other.vote(voter, ["Ann"]) }
    for first in ["Ann", "Ann", "Bo"] { club.vote(club.cy, [first, "Cy", ""]) }
    expect poll_of(club.cy, club.id).ballots_cast == 1

    club.cast_two_blanks()
    club.close()
    expect club.winners() == ["Bo", "Cy", "Ann"]
    expect club.results().ballots == 3
    expect club.results().latest.races[0].rounds[0].scores.map(score => score.votes) == [1, 0]
  })
}

test "when ballots race with the close, just those that were accepted are counted" with scenarios {
  play(() => {
    simulate(only: [], () => {
      club = Club.nominating()
      voters = [copy club.ann, copy club.bo, copy club.cy, new_member("Di")]
      open_voting(club.officer, club.id)
      club.cast_two_blanks()
      var requests = voters.map(voter => voter.new_call(club.ballot(voter, ["Bo", "", ""])))
      requests.insert(2, club.officer.new_call(Server.closing.close_now(club.id)))
      replies = tasks.map_index(requests.size, i => requests[i].send())

      accepted = voters.size - replies.count(reply => reply.contains("Voting has closed."))
      expect replies.count(reply => reply.status() == 200) == accepted + 1
      figures = club.cy.send(Server.results.get(club.id))
        .map(it => (it.ballots, it.latest.races[0].rounds[0].scores[0].votes))
      expect figures == if accepted == 0 { none } else { some((accepted + 2, accepted)) }
    })
  })
}

test "where votes were passed on is shown only if there were at least three" {
  ann = Tally { candidate: "ann", votes: 5, first_choices: 4 }
  with_two = scores([ann, Tally { candidate: "bo", votes: 6, first_choices: 5 }])
  with_three = scores([ann, Tally { candidate: "bo", votes: 6, first_choices: 4 }])
  expect with_two.map(score => (score.votes, score.passed_on)) == [(6, 0), (5, 0)]
  expect with_three.map(score => (score.votes, score.passed_on)) == [(6, 2), (5, 1)]
}
