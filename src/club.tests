// Helpers for scenes, which take an election through its stages.
import calls { Seen }
import server/scenarios { TestClient }
import ./elections { Details }
import ./nominations
import ./offices
import ./people { invited }
import ./voting { Poll }

pub fn new_officer() -> TestClient { invited("Olive", :officer).0 }
pub fn new_member(name: Str) -> TestClient { invited(name).0 }

// Returns the election's id.
pub fn call_election(officer: TestClient, titles: [Str]) -> Text {
  id = officer.send(Server.elections.create(Details { title: "Committee", note: "" }))
  for title in titles { officer.send(Server.offices.add(id, title)) }
  id
}

pub fn office_ids(member: TestClient, id: Str) -> List<Text> {
  member.send(Server.elections.get(id)).offices.map(office => office.id)
}

// Each office goes by its position.
pub fn stand(member: TestClient, id: Str, positions: [Int]) {
  ids = office_ids(member, id)
  for position in positions {
    member.send(Server.nominations.set_standing(id, ids[position], true))
  }
}

pub fn open_voting(officer: TestClient, id: Str) {
  officer.send(Server.voting.open(id, Seen.of(officer.send(Server.nominations.slate(id)).races)))
}

pub fn poll_of(member: TestClient, id: Str) -> Poll {
  member.send(Server.voting.poll(id)) else panic("voting hasn't opened")
}

pub fn tie_order(member: TestClient, id: Str) -> List<Text> {
  candidates = member.send(Server.nominations.slate(id)).candidates
  poll_of(member, id).tie_order
    .filter_map(drawn => candidates.first_where(it => it.id == drawn)?.name)
}
