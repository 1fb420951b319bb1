// What it means for a list of candidates or a ballot paper to be right. None of this runs.
import server/members { Member }
import ../nominations { Candidate }
import ../paper { Race }
import ../state { Election, Office, Roll, State }

pub spec fn is_nominated(db: State, id: Str, member: Text, office_id: Text) -> Bool {
  db.nominations.row((id, member)) is some(nomination) and nomination.offices.has(office_id)
}

// Until there's a roll, everyone is.
pub spec fn is_eligible(roll: Roll?, member: Text) -> Bool {
  if roll is some(fixed) { fixed.has(member) }
}

// It has everyone eligible who is standing for a listed office, once each, and says for which.
pub spec fn is_right_list(
  standing: [Candidate],
  db: State,
  id: Str,
  election: Election,
  roll: Roll?,
) -> Bool {
  standing.all_distinct(candidate => candidate.id)
    and every candidate in standing {
      is_eligible(roll, candidate.id)
        and any office in election.offices { candidate.offices.has(office.id) }
        and every office in election.offices {
          candidate.offices.has(office.id) == is_nominated(db, id, candidate.id, office.id)
        }
    }
    and every office in election.offices {
      every member: Text {
        if is_nominated(db, id, member, office.id) and is_eligible(roll, member) {
          any candidate in standing { candidate.id == member }
        }
      }
    }
}

// It lists just those who are standing and aren't on it, each with the true reason.
pub spec fn has_right_left_off(roll: Roll, nominated: [Candidate], accounts: [Member]) -> Bool {
  roll.left_off.map(it => (it.id, it.name))
      == nominated.filter(it => not roll.has(it.id)).map(it => (it.id, it.name))
    and every person in roll.left_off {
      (person.reason is :disabled) == any it in accounts { it.id == person.id and it.disabled }
    }
}

// It has just those who are eligible and standing for this office, once each.
pub spec fn is_right_race(race: Race, db: State, id: Str, office: Office) -> Bool {
  race.office == office.title
    and race.seats == office.seats
    and race.candidates.all_distinct(member => member)
    and every member: Text {
      race.candidates.has(member)
        == (is_nominated(db, id, member, office.id) and is_eligible(db.rolls.row(id), member))
    }
}

// There's a race for each office, in the same order.
pub spec fn are_right_races(races: [Race], db: State, id: Str, election: Election) -> Bool {
  races.size == election.offices.size and every position, office in election.offices {
    is_right_race(races[position], db, id, office)
  }
}

pub spec fn has_right_paper(db: State, id: Str) -> Bool {
  published = db.papers.row(id) else return true
  db.elections.row(id) is some(election) and are_right_races(published.races, db, id, election)
}

// README.md's limit on an election's size. slow/finish_largest.py shows that one within it
// finishes.
pub spec fn is_within_limit(races: [Race], roll: Roll) -> Bool {
  roll.voters.size <= 1_500
    and races.size <= 50
    and races.sum(race => Int(race.candidates.size)) <= 400
    and races.sum(race => race.seats * Int(race.candidates.size)) <= 1_200
}
