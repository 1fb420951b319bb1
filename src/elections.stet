// The club's elections, which officers call, describe and call off.
import calls { Edit }
import server/backend { Staff, Tx, User }
import ./access
import ./state { Election, Note, State, Title }

pub data Details { title: Title, note: Note }
pub data Office { key id: Text, title: Text }
pub data Summary { key id: Text, details: Details, offices: List<Office> }

// Gives the newest first.
export query list(user: User, db: State) -> List<Summary> {
  access.elections(db, user).map(((id, election)) => summary(id, election))
}

export query get(user: User, db: State, id: Text) -> Summary {
  summary(id, access.election(db, user, id))
}

fn summary(id: Str, election: Election) -> Summary {
  Summary {
    id,
    details: details_of(election),
    offices: election.offices.map(office => Office { id: office.id, title: office.title }),
  }
}

fn details_of(election: Election) -> Details {
  Details { title: election.title, note: election.note }
}

export mutation create(_officer: Staff, edit db: State, edit tx: Tx, details: Details) -> Text {
  id = tx.new_id()
  db.elections.insert(id, Election { title: details.title, note: details.note })
  id
}

export mutation describe(
  officer: Staff,
  edit db: State,
  id: Text,
  change: Edit<Details>,
) -> Details {
  election = access.election_to_set_up(db, officer, id)
  details = change.over(details_of(election))
  db.elections.put(id, Election { ..election, title: details.title, note: details.note })
  details
}

export mutation delete(officer: Staff, edit db: State, id: Text) {
  _ = access.election_to_set_up(db, officer, id)
  for key in db.nominations.keys_in(:under(id)) { db.nominations.remove(key) }
  db.elections.remove(id)
}
