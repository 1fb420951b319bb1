// The club's elections, which officers call, describe and call off.
import calls { Edit }
import server/backend { Now, Staff, Tx, User }
import ./access
import ./paper { NumberOfSeats }
import ./stages { Stage }
import ./state { Election, Note, State, Title }
import ./specs/access_spec { is_admitted, may_see }
import ./specs/election_spec { is_true_duty, is_true_summary }

pub data Details { title: Title, note: Note }
pub data Office { key id: Text, title: Text, seats: NumberOfSeats }
pub data Summary { key id: Text, details: Details, offices: List<Office>, stage: Stage }

// What an election is waiting for this member to do.
pub type Duty = vote | answer

pub data Listing { election: Summary, duty: Duty?, is_off_roll: Bool }

// Gives the newest first.
export query list(user: User, db: State, now: Now) -> List<Listing> {
  claim succeeds == is_admitted(user)
  claim if succeeds {
    every listing in result {
      is_true_summary(listing.election, db, now)
        and is_true_duty(listing.duty, db, listing.election.id, user.id, now)
    }
  }

  access.elections(db, user).map(((id, election)) => Listing {
    election: summary(db, id, election, now),
    duty: duty_of(db, id, user.id, now),
    is_off_roll: db.is_off_roll(id, user.id),
  })
}

fn duty_of(db: State, id: Str, member: Str, now: Moment) -> Duty? {
  claim is_true_duty(result, db, id, member, now)

  match stages.stage_of(db, id, now) {
    :voting if not db.is_off_roll(id, member) and not db.ballots.has((id, member)) => :vote
    :provisional if has_yet_to_answer(db, id, member, now) => :answer
    else => none
  }
}

fn has_yet_to_answer(db: State, id: Str, member: Str, now: Moment) -> Bool {
  db.outcomes.read(id, decided => decided.unanswered(now).any(it => it.member == member)) == true
}

export query get(user: User, db: State, now: Now, id: Text) -> Summary {
  claim succeeds == may_see(db, user, id)
  claim if succeeds { result.id == id and is_true_summary(result, db, now) }

  summary(db, id, access.election(db, user, id), now)
}

fn summary(db: State, id: Str, election: Election, now: Moment) -> Summary {
  Summary {
    id,
    details: details_of(election),
    offices: election.offices.map(it => Office { id: it.id, title: it.title, seats: it.seats }),
    stage: stages.stage_of(db, id, now),
  }
}

fn details_of(election: Election) -> Details {
  Details { title: election.title, note: election.note }
}

export mutation create(_officer: Staff, edit db: State, edit tx: Tx, details: Details) -> Text {
  id = tx.new_id()
  db.elections.insert(id, Election { title: details.title, note: details.note })
  id
}

export mutation describe(
  officer: Staff,
  edit db: State,
  id: Text,
  change: Edit<Details>,
) -> Details {
  election = access.election_to_set_up(db, officer, id)
  details = change.over(details_of(election))
  db.elections.put(id, Election { ..election, title: details.title, note: details.note })
  details
}

export mutation delete(officer: Staff, edit db: State, id: Text) {
  _ = access.election_to_set_up(db, officer, id)
  db.elections.remove(id)
  _ = db.nominations.remove_range(:under(id))
}
