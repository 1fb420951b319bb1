// Helpers for scenes, which take an election through its stages.
import calls { ExportCall, Seen }
import test_tabs { BrowserTab }
import server/scenarios { TestClient }
import ../ballots
import ../closing
import ../elections { Details }
import ../nominations
import ../offices
import ../paper { Ballot }
import ../results { Results }
import ../voting { Poll }
import ./accounts { new_member, new_officer, signed_in }

// Returns the election's id.
pub fn call_election(officer: TestClient, titles: [Str]) -> Text {
  id = officer.send(Server.elections.create(Details { title: "Committee", note: "" }))
  for title in titles { officer.send(Server.offices.add(id, title)) }
  id
}

pub fn office_ids(member: TestClient, id: Str) -> List<Text> {
  member.send(Server.elections.get(id)).offices.map(office => office.id)
}

// Each office goes by its position.
pub fn stand(member: TestClient, id: Str, positions: [Int]) {
  ids = office_ids(member, id)
  for position in positions {
    member.send(Server.nominations.set_standing(id, ids[position], true))
  }
}

// The call that opens the vote, on what the officer is shown now.
pub fn opening(officer: TestClient, id: Str) -> ExportCall<()> {
  Server.voting.open(id, Seen.of(officer.send(Server.voting.proposal(id)).lineup), none)
}

pub fn open_voting(officer: TestClient, id: Str) { officer.send(opening(officer, id)) }

pub fn poll_of(member: TestClient, id: Str) -> Poll {
  member.send(Server.voting.poll(id)) else panic("voting hasn't opened")
}

pub fn tie_order(member: TestClient, id: Str) -> List<Text> {
  candidates = member.send(Server.nominations.slate(id)).candidates
  poll_of(member, id).tie_order
    .filter_map(drawn => candidates.first_where(it => it.id == drawn)?.name)
}

// One election, and those who take part in it.
pub data Club { id: Text, officer: TestClient, ann: TestClient, bo: TestClient, cy: TestClient }

// Nobody is standing yet.
pub fn Club.electing(titles: [Str]) -> Club {
  officer = new_officer()
  id = call_election(officer, titles)
  Club { id, officer, ann: new_member("Ann"), bo: new_member("Bo"), cy: new_member("Cy") }
}

// Ann and Bo stand for the one office.
pub fn Club.for_chair() -> Club {
  club = Club.electing(["Chair"])
  stand(club.ann, club.id, [0])
  stand(club.bo, club.id, [0])
  club
}

// Ann and Bo stand for President, all three for Secretary, and Ann and Cy for Treasurer.
pub fn Club.nominating() -> Club {
  club = Club.electing(["President", "Secretary", "Treasurer"])
  stand(club.ann, club.id, [0, 1, 2])
  stand(club.bo, club.id, [0, 1])
  stand(club.cy, club.id, [1, 2])
  club
}

pub fn Club.voting() -> Club {
  club = Club.nominating()
  open_voting(club.officer, club.id)
  club
}

// Seven have voted. Ann leads for President by 4 to 2. Without her, Cy leads Bo for Secretary by 4
// to 2, though Bo has more first choices. That leaves nobody for Treasurer.
pub fn Club.voted() -> Club {
  (club, others) = (Club.nominating(), [new_member("Di"), new_member("Ed"), new_member("Flo")])
  open_voting(club.officer, club.id)
  for voter in others { club.vote(voter, ["Ann, Bo", "Ann, Cy", "Cy"]) }
  club.vote(club.ann, ["Ann", "Ann", "Ann, Cy"])
  club.vote(club.bo, ["Bo", "Bo", ""])
  club.vote(club.officer, ["Bo, Ann", "Bo", "Ann"])
  club.vote(club.cy, ["", "Cy, Bo", "Cy"])
  club
}

// Sessions end as the weeks pass.
pub fn Club.signed_in_again(self) -> Club {
  Club {
    id: @id,
    officer: signed_in("Olive"),
    ann: signed_in("Ann"),
    bo: signed_in("Bo"),
    cy: signed_in("Cy"),
  }
}

pub fn Club.open_tab(self, member: TestClient) -> BrowserTab { member.open_tab("/elections/{@id}") }

// Each ranking is written as names, such as "Cy, Ann".
pub fn Club.ballot(self, voter: TestClient, rankings: [Str]) -> ExportCall<()> {
  ids = Map.of(voter.send(Server.nominations.slate(@id)).candidates, it => (it.name, it.id))
  ballot = Ballot {
    rankings: rankings.map(
      names => names.split_text(", ").list().filter_map(name => ids.get(name))
    ),
  }

  Server.ballots.cast(@id, Seen.of(poll_of(voter, @id).receipt), ballot)
}

pub fn Club.vote(self, voter: TestClient, rankings: [Str]) { voter.send(@ballot(voter, rankings)) }

// Olive and Ada rank nobody, which raises the turnout and changes no candidate's votes.
pub fn Club.cast_two_blanks(self) {
  blank = List.filled(office_ids(@officer, @id).size, ""[..])
  for voter in [copy @officer, signed_in("admin")] { @vote(voter, blank) }
}

pub fn Club.close(self) { @officer.send(Server.closing.close_now(@id)) }

pub fn Club.results(self) -> Results {
  @cy.send(Server.results.get(@id)) else panic("voting hasn't closed")
}

// Gives each office's holders by name, as in "Ann, Cy".
pub fn Club.winners(self) -> List<Text> {
  names = Map.of(@cy.send(Server.nominations.slate(@id)).candidates, it => (it.id, it.name))
  @results().latest.races.map(race => {
    if race.holders.is_empty() {
      "Vacant"
    } else {
      race.holders.filter_map(it => names.get(it)).join(", ")
    }
  })
}
