// Helpers for scenes, which take an election through its stages.
import server/scenarios { TestClient }
import ./elections { Details }
import ./nominations
import ./offices
import ./people { invited }

pub fn new_officer() -> TestClient { invited("Olive", :officer).0 }
pub fn new_member(name: Str) -> TestClient { invited(name).0 }

// Returns the election's id.
pub fn call_election(officer: TestClient, titles: [Str]) -> Text {
  id = officer.send(Server.elections.create(Details { title: "Committee", note: "" }))
  for title in titles { officer.send(Server.offices.add(id, title)) }
  id
}

pub fn office_ids(member: TestClient, id: Str) -> List<Text> {
  member.send(Server.elections.get(id)).offices.map(office => office.id)
}

// Each office goes by its position.
pub fn stand(member: TestClient, id: Str, positions: [Int]) {
  ids = office_ids(member, id)
  for position in positions {
    member.send(Server.nominations.set_standing(id, ids[position], true))
  }
}
