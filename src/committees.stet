// An election and its by-elections fill one committee. A by-election's offices have the ids that
// they have in the first election.
import ./paper { Seat }
import ./state { Election, Office, State }
import ./specs/by_election_spec {
  are_the_vacancies, follows, holders_from, is_by_election_of, may_stand, vacant_seats,
}

// Gives their ids, oldest first.
pub fn by_elections_of(db: State, first: Str) -> List<Text> {
  claim every id: Text { result.has(id) == is_by_election_of(db, id, first) }
  claim result.all_distinct(id => id)

  db.elections.all_with_key(it => it.first, first).keys()
}

// Gives the offices that the latest counts leave with vacant seats, each with that many.
pub fn vacancies(db: State, first: Str, election: Election) -> List<Office> {
  claim are_the_vacancies(result, db, first, election)

  election.offices
    .filter(office => seats_left(db, first, office) > 0)
    .map(office => Office { ..office, seats: seats_left(db, first, office) })
}

fn seats_left(db: State, first: Str, office: Office) -> Int {
  claim result == vacant_seats(db, first, office)

  by_elected = by_elections_of(db, first).sum(id => seats_won(db, id, office.id))
  office.seats - seats_won(db, first, office.id) - by_elected
}

// Why a member can't stand for one of a by-election's offices.
pub type Bar = holds_a_seat | declined

pub fn bar_on(db: State, id: Str, member: Str, office_id: Str) -> Bar? {
  claim (result is none) == may_stand(db, id, member, office_id)

  earlier = elections_before(db, id)
  if earlier.any(other => holds_seat(db, other, member)) { return :holds_a_seat }
  if earlier.any(other => has_declined(db, other, member, office_id)) { :declined } else { none }
}

// Gives the elections that have had a turn at filling this one's committee. A later id sorts after
// an earlier one, even if the clock has been set back.
fn elections_before(db: State, id: Str) -> List<Text> {
  claim every earlier: Text { result.has(earlier) == follows(db, id, earlier) }

  first = first_of(db, id) else return []
  [first] + by_elections_of(db, first).filter(other => other < id)
}

// Whether a by-election has been called for the seats that this one left vacant.
pub fn is_followed(db: State, id: Str) -> Bool {
  claim result == any later: Text { follows(db, later, id) }

  if not by_elections_of(db, id).is_empty() { return true }
  first_of(db, id) is some(first) and by_elections_of(db, first).any(other => other > id)
}

// Gives none unless it's a by-election.
fn first_of(db: State, id: Str) -> Text? { try db.elections.read(id, it => it.by_election_of) }

fn holds_seat(db: State, id: Str, member: Str) -> Bool {
  db.outcomes.read(id, decided => decided.latest.races.any(race => race.elects(member))) == true
}

fn has_declined(db: State, id: Str, member: Str, office_id: Str) -> Bool {
  race = race_for(db, id, office_id) else return false
  db.outcomes.read(id, decided => decided.latest.declined.has(Seat { race, member })) == true
}

fn seats_won(db: State, id: Str, office_id: Str) -> Int {
  claim result == holders_from(db, id, office_id)

  race = race_for(db, id, office_id) else return 0
  db.outcomes.read(id, decided => decided.latest.races[race].rounds.size) else 0
}

// Gives the office's position in this election, if it's there.
fn race_for(db: State, id: Str, office_id: Str) -> Size? {
  try db.elections.read(id, election => election.offices.find_where(it => it.id == office_id))
}
