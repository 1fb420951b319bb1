// Takes an election through its stages, by calling the server as the page would.
import calls { Edit, ExportCall, Seen }
import test_tabs { BrowserTab }
import server/scenarios { TestClient, wait }
import ../ballots
import ../by_elections
import ../closing { Deadline }
import ../elections { Details, Summary }
import ../nominations
import ../offices
import ../paper { Ballot, NumberOfSeats }
import ../people
import ../results { Results }
import ../seats
import ../voting { Poll }
import ./accounts { id_of, new_member, new_officer, signed_in }
import ./clock { march, skip_to }

// Returns the election's id.
pub fn call_election(officer: TestClient, titles: [Str]) -> Text {
  id = officer.send(Server.elections.create(Details { title: "Committee", note: "" }))
  for title in titles { officer.send(Server.offices.add(id, title)) }
  id
}

pub fn office_ids(member: TestClient, id: Str) -> List<Text> {
  member.send(Server.elections.get(id)).offices.map(office => office.id)
}

// Each office goes by its position.
pub fn stand(member: TestClient, id: Str, positions: [Int]) {
  ids = office_ids(member, id)
  for position in positions {
    member.send(Server.nominations.set_standing(id, ids[position], true))
  }
}

// The call that opens the vote, on what the officer is shown now.
pub fn opening(officer: TestClient, id: Str) -> ExportCall<()> {
  Server.voting.open(id, Seen.of(officer.send(Server.voting.proposal(id)).lineup), none)
}

pub fn open_voting(officer: TestClient, id: Str) { officer.send(opening(officer, id)) }

pub fn poll_of(member: TestClient, id: Str) -> Poll {
  member.send(Server.voting.poll(id)) else panic("voting hasn't opened")
}

// Gives the candidates' names as they're shown.
fn names_by_id(member: TestClient, id: Str) -> Map<Text, Text> {
  Map.of(member.send(Server.nominations.slate(id)).candidates, it => (it.id, it.name.value.shown))
}

pub fn tie_order(member: TestClient, id: Str) -> List<Text> {
  names = names_by_id(member, id)
  poll_of(member, id).tie_order.filter_map(drawn => names.get(drawn))
}

// One election, and those who take part in it.
pub data Club { id: Text, officer: TestClient, ann: TestClient, bo: TestClient, cy: TestClient }

// Sessions end as the weeks pass.
pub fn Club.signed_in_again(self) -> Club {
  Club {
    id: @id,
    officer: signed_in("Olive"),
    ann: signed_in("Ann"),
    bo: signed_in("Bo"),
    cy: signed_in("Cy"),
  }
}

pub fn Club.open_tab(self, member: TestClient) -> BrowserTab { member.open_tab("/elections/{@id}") }

pub fn Club.summary(self) -> Summary { @ann.send(Server.elections.get(@id)) }
pub fn Club.is_final(self) -> Bool { @summary().stage is :final }

// Gives lines such as "Trustee 2".
pub fn Club.seats(self) -> List<Text> { @summary().offices.map(it => "{it.title} {it.seats}") }

pub fn Club.retitle(self, title: Str) {
  details = @summary().details
  _ = @officer.send(Server.elections.describe(@id, Edit.of(details, Details { ..details, title })))
}

pub fn Club.set_disabled(self, name: Str, is_disabled: Bool) {
  @officer.send(Server.people.set_disabled(id_of(@officer, name), is_disabled))
}

// Each ranking is written as names, such as "Cy, Ann".
pub fn Club.ballot(self, voter: TestClient, rankings: [Str]) -> ExportCall<()> {
  ids = Map.of_pairs(names_by_id(voter, @id).map((id, name) => (name, id)))
  ballot = Ballot {
    rankings: rankings.map(
      names => names.split_text(", ").list().filter_map(name => ids.get(name))
    ),
  }

  Server.ballots.cast(@id, Seen.of(poll_of(voter, @id).receipt), ballot)
}

pub fn Club.vote(self, voter: TestClient, rankings: [Str]) { voter.send(@ballot(voter, rankings)) }

// Olive and Ada rank nobody, which raises the turnout and changes no candidate's votes.
pub fn Club.cast_two_blanks(self) {
  blank = List.filled(office_ids(@officer, @id).size, ""[..])
  for voter in [copy @officer, signed_in("admin")] { @vote(voter, blank) }
}

pub fn Club.close(self) { @officer.send(Server.closing.close_now(@id)) }

// Sets the closing time to one on 1 March, such as "10:00", or clears it.
pub fn Club.close_at(self, time_of_day: Str?) {
  closes_at = time_of_day.map(it => march("01T{it}"))
  change = Edit.of(poll_of(@officer, @id).deadline, Deadline { closes_at })
  _ = @officer.send(Server.closing.set_deadline(@id, change))
}

pub fn Club.results(self) -> Results {
  @cy.send(Server.results.get(@id)) else panic("voting hasn't closed")
}

// Gives each office's holders by name, as in "Ann, Cy".
pub fn Club.winners(self) -> List<Text> {
  names = names_by_id(@cy, @id)
  @results().latest.races.map(race => {
    if race.holders.is_empty() {
      "Vacant"
    } else {
      race.holders.filter_map(it => names.get(it)).join(", ")
    }
  })
}

// When the time to answer runs out for an office's only holder.
pub fn Club.time_limit(self, race: Size) -> Moment {
  [:awaited(until)] = @results().answers[race] else panic("no answer is awaited")
  until
}

// Gives the by-election, in which the same people take part.
pub fn Club.call_by_election(self) -> Club {
  Club { ..self, id: @officer.send(Server.by_elections.call(@id)) }
}

// The rest of this file has the elections that scenes start from.

// Nobody is standing yet.
pub fn Club.electing(titles: [Str]) -> Club {
  officer = new_officer()
  id = call_election(officer, titles)
  Club { id, officer, ann: new_member("Ann"), bo: new_member("Bo"), cy: new_member("Cy") }
}

// Ann and Bo stand for the one office.
pub fn Club.for_chair() -> Club {
  club = Club.electing(["Chair"])
  stand(club.ann, club.id, [0])
  stand(club.bo, club.id, [0])
  club
}

// Ann and Bo stand for President, all three for Secretary, and Ann and Cy for Treasurer.
pub fn Club.nominating() -> Club {
  club = Club.electing(["President", "Secretary", "Treasurer"])
  stand(club.ann, club.id, [0, 1, 2])
  stand(club.bo, club.id, [0, 1])
  stand(club.cy, club.id, [1, 2])
  club
}

pub fn Club.voting() -> Club {
  club = Club.nominating()
  open_voting(club.officer, club.id)
  club
}

// Seven have voted. Ann leads for President by 4 to 2. Without her, Cy leads Bo for Secretary by 4
// to 2, though Bo has more first choices. That leaves nobody for Treasurer.
pub fn Club.voted() -> Club {
  (club, others) = (Club.nominating(), [new_member("Di"), new_member("Ed"), new_member("Flo")])
  open_voting(club.officer, club.id)
  for voter in others { club.vote(voter, ["Ann, Bo", "Ann, Cy", "Cy"]) }
  club.vote(club.ann, ["Ann", "Ann", "Ann, Cy"])
  club.vote(club.bo, ["Bo", "Bo", ""])
  club.vote(club.officer, ["Bo, Ann", "Bo", "Ann"])
  club.vote(club.cy, ["", "Cy, Bo", "Cy"])
  club
}

// Those seven ballots have been counted, so Ann is President and Cy is Secretary.
pub fn Club.counted() -> Club {
  club = Club.voted()
  club.close()
  club
}

// It's 1 March at 12:00. Ann is Chair and Bo is Secretary, and both have accepted. Eve is the only
// one of three Trustees, and hasn't answered. Nobody is Treasurer.
pub fn Club.counted_with_vacancies() -> Club {
  club = Club.electing(["Chair", "Treasurer", "Secretary"])
  club.retitle("Committee 2027")
  club.officer.send(Server.offices.add(club.id, "Trustee", 3))
  (_, eve) = (new_member("Dee"), new_member("Eve"))
  stand(club.ann, club.id, [0])
  stand(club.bo, club.id, [2])
  stand(eve, club.id, [3])
  open_voting(club.officer, club.id)
  for voter in [copy club.ann, copy club.bo, eve] { club.vote(voter, ["Ann", "", "Bo", "Eve"]) }
  wait(10s)  // for the mail about voting
  skip_to(march("01T12:00"))
  club.close()
  club.ann.send(Server.seats.accept(club.id, 0))
  club.bo.send(Server.seats.accept(club.id, 2))
  club
}

// Eve's time has run out.
pub fn Club.final_with_vacancies() -> Club {
  club = Club.counted_with_vacancies()
  skip_to(club.time_limit(3))
  club.signed_in_again()
}

// An office, with names such as "Ann, Cy".
pub data Contest { office: Text, seats: NumberOfSeats = 1, standing: Text }

// Some voters who all cast the same ballot.
pub data Bloc { voters: Size, rankings: List<Text> }

// Ann, Bo, Cy, Dee and Eve may stand, and others are invited if more than five vote.
pub fn Club.after_voting(contests: [Contest], blocs: [Bloc]) -> Club {
  club = Club.electing([])
  var voters: List<TestClient> = [
    copy club.ann,
    copy club.bo,
    copy club.cy,
    new_member("Dee"),
    new_member("Eve"),
  ]
  for number in voters.size..blocs.sum(bloc => bloc.voters) {
    voters.push(new_member("Voter {number}"))
  }

  for position, contest in contests {
    club.officer.send(Server.offices.add(club.id, contest.office, contest.seats))
    for name in contest.standing.split_text(", ") { stand(signed_in(name), club.id, [position]) }
  }

  open_voting(club.officer, club.id)
  for i, rankings in blocs.flat_map(bloc => List.filled(bloc.voters, copy bloc.rankings)) {
    club.vote(voters[i], rankings.map(it => it[..]))
  }

  wait(10s)  // for the mail about voting
  club
}
