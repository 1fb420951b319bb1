// The club's elections.
import server/backend { Staff, Tx, User }
import ./access
import ./state { Election, State }

pub type Title = state.Title
pub type Note = state.Note

pub data Details { title: Title, note: Note }
pub data Summary { key id: Text, details: Details }

// Gives the newest first.
export query list(user: User, db: State) -> List<Summary> {
  access.elections(db, user).map(((id, election)) => summary(id, election))
}

fn summary(id: Str, election: Election) -> Summary {
  Summary { id, details: Details { title: election.title, note: election.note } }
}

export mutation create(_officer: Staff, edit db: State, edit tx: Tx, details: Details) -> Text {
  id = tx.new_id()
  db.elections.insert(id, Election { title: details.title, note: details.note })
  id
}
