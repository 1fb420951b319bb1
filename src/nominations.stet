// Who is standing for what. Members put themselves forward, for as many offices as they like.
import calls { Edit }
import format { Flat }
import server/backend { Tx, User }
import ../share/name_order
import ../share/names { Name }
import ./access
import ./account
import ./committees { Bar }
import ./lookalikes { person_key }
import ./paper { LeftOff, Race }
import ./stages
import ./state { Election, Nomination, Note, Office, State }
import ./specs/access_spec { is_admitted, may_see }
import ./specs/by_election_spec { may_stand }
import ./specs/nomination_spec {
  are_right_races, has_right_paper, is_nominated, is_race_for, is_right_list,
}
import ./specs/stage_spec

// `offices` has the ids of those that they're standing for, with the most senior first.
pub data Candidate { key id: Text, name: Flat<Name>, statement: Note, offices: List<Text> }

// An office that the member can't stand for, by its id.
pub data Barred { office: Text, reason: Bar }

// `mine` is none if the member isn't standing. Nobody is in `left_off` until voting opens.
// Until `is_published`, the offices and the candidates may still change.
pub data Slate {
  is_published: Bool,
  races: List<Race>,
  candidates: List<Candidate>,
  left_off: List<LeftOff>,
  mine: Candidate?,
  bars: List<Barred>,
}

export query slate(user: User, db: State, id: Text) -> Slate {
  claim succeeds == may_see(db, user, id)
  claim if succeeds { result.is_published == (db.papers.row(id) is not none) }

  // Ballots are counted by position on the saved paper, so that's what voters have to be shown.
  claim if succeeds and db.papers.row(id) is some(published) { result.races == published.races }
  claim if succeeds {
    db.elections.row(id) is some(called)
      and is_right_list(result.candidates, db, id, called, db.rolls.row(id))
      and result.left_off == (db.rolls.row(id)?.left_off else [])
      and if has_right_paper(db, id) { are_right_races(result.races, db, id, called) }
  }

  election = access.election(db, user, id)
  standing = candidates(db, id, election).filter(it => not db.is_off_roll(id, it.id))
  Slate {
    is_published: stages.has_opened(db, id),
    races: db.papers.get(id)?.races else races(election, standing),
    mine: standing.first_where(candidate => candidate.id == user.id),
    candidates: standing,
    left_off: db.rolls.read(id, roll => roll.left_off) else [],
    bars: election.offices.filter_map(office => {
      reason = try committees.bar_on(db, id, user.id, office.id)
      Barred { office: office.id, reason }
    }),
  }
}

pub fn races(election: Election, standing: [Candidate]) -> List<Race> {
  claim result.size == election.offices.size
  claim every position, office in election.offices {
    is_race_for(result[position], office, standing)
  }

  election.offices.map(office => race_for(office, standing))
}

fn race_for(office: Office, standing: [Candidate]) -> Race {
  claim is_race_for(result, office, standing)

  Race {
    office: office.title,
    seats: office.seats,
    candidates: standing.filter(it => it.offices.has(office.id)).map(it => it.id),
  }
}

// Gives everyone who is standing for something, in order of name.
pub fn candidates(db: State, id: Str, election: Election) -> List<Candidate> {
  claim is_right_list(result, db, id, election, none)

  var standing = unsorted_candidates(db, id, election)
  standing.sort_by(candidate => name_order.sort_key(candidate.name.value.plain))
  standing
}

// A member's nomination, with just the offices that are still listed.
data Nominee { id: Text, statement: Note, offices: List<Text> }

fn unsorted_candidates(db: State, id: Str, election: Election) -> List<Candidate> {
  claim is_right_list(result, db, id, election, none)

  rows = db.nominations.all().under(id).to_list()
  prove every row in rows { row.0.0 == id }

  nominated = rows.map((((_, member), nomination)) => Nominee {
    id: member,
    statement: nomination.statement,
    offices: listed_offices(election, nomination),
  })

  prove every member: Text {
    if db.nominations.row((id, member)) is not none {
      any row in rows { row.0.1 == member }
    }
  }

  prove every member: Text {
    if db.nominations.row((id, member)) is not none {
      any it in nominated { it.id == member }
    }
  }

  prove every it in nominated {
    every office in election.offices {
      it.offices.has(office.id) == is_nominated(db, id, it.id, office.id)
    }
  }

  prove nominated.all_distinct(it => it.id)
  standing = nominated.filter(it => not it.offices.is_empty())
  keys = Map.of(standing, it => (it.id, person_key(account.name_of(db, it.id))))
  standing.map(it => Candidate {
    id: it.id,
    name: Flat(name_among(keys, it.id, account.name_of(db, it.id))),
    statement: it.statement,
    offices: it.offices,
  })
}

// Leaves out any office that has been removed.
fn listed_offices(election: Election, nomination: Nomination) -> List<Text> {
  claim every office in election.offices {
    result.has(office.id) == nomination.offices.has(office.id)
  }

  claim result.is_empty() or any office in election.offices { result.has(office.id) }

  election.offices.map(office => office.id).filter(it => nomination.offices.has(it))
}

// Namesakes are numbered, so that a voter can tell which statement goes with which name. `keys` has
// each candidate's `person_key`, by id.
fn name_among(keys: Map<Text, Text>, member: Str, plain: Str) -> Name {
  own = keys.get(member) else panic("each candidate has a key")
  if keys.count((_, key) => key == own) == 1 { return Name.unnumbered(plain) }
  Name { shown: "{plain} ({keys.count((id, key) => key == own and id <= member)})", plain }
}

export mutation set_standing(
  user: User,
  edit db: State,
  edit tx: Tx,
  id: Text,
  office_id: Text,
  is_standing: Bool,
) {
  claim succeeds
    == (is_admitted(user)
      and stage_spec.is_nominating(old db, id)
      and (old db).elections.row(id) is some(called)
      and any office in called.offices { office.id == office_id }
      and if is_standing { may_stand(old db, id, old tx.user_id, office_id) })

  // Their other offices stay as they were.
  claim if succeeds {
    every office: Text {
      is_nominated(db, id, tx.user_id, office)
        == if office == office_id {
          is_standing
        } else {
          is_nominated(old db, id, tx.user_id, office)
        }
    }
  }

  election = access.election_to_stand_in(db, user, id)
  if not election.offices.any(office => office.id == office_id) {
    fail calls.invalid("That office has been removed from the election.")
  }

  if is_standing { access.check_may_stand(db, id, tx.user_id, office_id) }
  var nomination = db.nominations.get((id, tx.user_id)) else Nomination {}
  nomination.offices.retain(other => other != office_id)
  if is_standing { nomination.offices.push(office_id) }
  db.nominations.put((id, tx.user_id), nomination)
}

export mutation set_statement(
  user: User,
  edit db: State,
  edit tx: Tx,
  id: Text,
  statement: Edit<Note>,
) -> Note {
  _ = access.election_to_stand_in(db, user, id)
  var nomination = db.nominations.get((id, tx.user_id)) else Nomination {}
  nomination.statement = statement.over(nomination.statement)
  db.nominations.put((id, tx.user_id), nomination)
  nomination.statement
}
