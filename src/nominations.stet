// Who is standing for what. Members put themselves forward, for as many offices as they like.
import calls { Edit }
import unicode
import server/backend { Tx, User }
import ./access
import ./account
import ./paper { Race }
import ./stages
import ./state { Election, Nomination, Note, State }

// `offices` has the ids of those that they're standing for, with the most senior first.
pub data Candidate { key id: Text, name: Text, statement: Note, offices: List<Text> }

// `mine` is none if the member isn't standing.
pub data Slate { races: List<Race>, candidates: List<Candidate>, mine: Candidate? }

export query slate(user: User, db: State, id: Text) -> Slate {
  election = access.election(db, user, id)
  standing = candidates(db, id, election)
  Slate {
    races: races(election, standing),
    mine: standing.first_where(candidate => candidate.id == user.id),
    candidates: standing,
  }
}

pub fn races(election: Election, standing: [Candidate]) -> List<Race> {
  election.offices.map(office => Race {
    office: office.title,
    candidates: standing.filter(it => it.offices.has(office.id)).map(it => it.id),
  })
}

// Gives everyone who is standing for something, by name.
pub fn candidates(db: State, id: Str, election: Election) -> List<Candidate> {
  var standing = List<Candidate>()
  for row in db.nominations.all().under(id) {
    ((_, member), nomination) = (row.key(), row.value())
    offices = election.offices.map(office => office.id).filter(it => nomination.offices.has(it))
    if offices.is_empty() { continue }
    name = account.name_of(db, member)
    standing.push(Candidate { id: member, name, statement: nomination.statement, offices })
  }

  standing.sort_by(candidate => unicode.name_key(candidate.name))
  standing.map(candidate => Candidate { ..candidate, name: distinct_name(candidate, standing) })
}

// Namesakes are numbered, so that a voter can tell which statement goes with which name.
fn distinct_name(candidate: Candidate, standing: [Candidate]) -> Text {
  name = unicode.name_key(candidate.name)
  namesakes = standing.filter(other => unicode.name_key(other.name) == name)
  if namesakes.size == 1 { return candidate.name }
  "{candidate.name} ({namesakes.count(other => other.id <= candidate.id)})"
}

spec fn is_nominated(db: State, id: Text, member: Text, office_id: Text) -> Bool {
  db.nominations.row((id, member)) is some(nomination) and nomination.offices.has(office_id)
}

export mutation set_standing(
  user: User,
  edit db: State,
  edit tx: Tx,
  id: Text,
  office_id: Text,
  is_standing: Bool,
) {
  claim succeeds
    == (access.is_admitted(user)
      and stages.is_nominating(old db, id)
      and (old db).elections.row(id) is some(called)
      and any office in called.offices { office.id == office_id })

  // Their other offices stay as they were.
  claim if succeeds {
    every office: Text {
      is_nominated(db, id, tx.user_id, office)
        == if office == office_id {
          is_standing
        } else {
          is_nominated(old db, id, tx.user_id, office)
        }
    }
  }

  election = access.election_to_stand_in(db, user, id)
  if not election.offices.any(office => office.id == office_id) {
    fail calls.invalid("That office has been removed from the election.")
  }

  var nomination = db.nominations.get((id, tx.user_id)) else Nomination {}
  nomination.offices.retain(other => other != office_id)
  if is_standing { nomination.offices.push(office_id) }
  db.nominations.put((id, tx.user_id), nomination)
}

export mutation set_statement(
  user: User,
  edit db: State,
  edit tx: Tx,
  id: Text,
  statement: Edit<Note>,
) -> Note {
  _ = access.election_to_stand_in(db, user, id)
  var nomination = db.nominations.get((id, tx.user_id)) else Nomination {}
  nomination.statement = statement.over(nomination.statement)
  db.nominations.put((id, tx.user_id), nomination)
  nomination.statement
}
