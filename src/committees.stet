// An election and its by-elections fill one committee. A by-election's offices have the ids that
// they have in the first election.
import ./state { Election, Office, State }

// Gives their ids, oldest first.
pub fn by_elections_of(db: State, first: Str) -> List<Text> {
  db.elections.all_with_key(it => it.first, first).keys()
}

pub fn is_final(db: State, id: Str, now: Moment) -> Bool {
  db.outcomes.read(id, decided => decided.unanswered(now).is_empty()) == true
}

pub fn is_under_way(db: State, id: Str, now: Moment) -> Bool {
  not is_final(db, id, now) and not db.uncounted.has(id)
}

// Gives the offices that the latest counts leave with vacant seats, each with that many.
pub fn vacancies(db: State, first: Str, election: Election) -> List<Office> {
  by_elections = by_elections_of(db, first)
  election.offices.filter_map(office => {
    filled = seats_won(db, first, office.id) + by_elections.sum(id => seats_won(db, id, office.id))
    if filled < office.seats { Office { ..office, seats: office.seats - filled } } else { none }
  })
}

fn seats_won(db: State, id: Str, office_id: Str) -> Size {
  race = race_for(db, id, office_id) else return 0
  db.outcomes.read(id, decided => decided.latest.races[race].rounds.size) else 0
}

// Gives the office's position in this election, if it's there.
pub fn race_for(db: State, id: Str, office_id: Str) -> Size? {
  try db.elections.read(id, election => election.offices.find_where(it => it.id == office_id))
}
