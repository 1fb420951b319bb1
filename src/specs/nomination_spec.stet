// What it means for a list of candidates or a ballot paper to be right.
import ../nominations { Candidate }
import ../paper { Race }
import ../state { Election, Office, Roll, State }

pub spec fn is_nominated(db: State, id: Str, member: Text, office_id: Text) -> Bool {
  db.nominations.row((id, member)) is some(nomination) and nomination.offices.has(office_id)
}

// Until there's a roll, everyone is.
pub spec fn is_eligible(roll: Roll?, member: Text) -> Bool {
  if roll is some(fixed) { fixed.has(member) }
}

// It has everyone eligible who is standing for a listed office, once each, and says for which.
pub spec fn is_right_list(
  standing: [Candidate],
  db: State,
  id: Str,
  election: Election,
  roll: Roll?,
) -> Bool {
  standing.all_distinct(candidate => candidate.id)
    and every candidate in standing {
      is_eligible(roll, candidate.id)
        and any office in election.offices { candidate.offices.has(office.id) }
        and every office in election.offices {
          candidate.offices.has(office.id) == is_nominated(db, id, candidate.id, office.id)
        }
    }
    and every office in election.offices {
      every member: Text {
        if is_nominated(db, id, member, office.id) and is_eligible(roll, member) {
          any candidate in standing { candidate.id == member }
        }
      }
    }
}

// It has just those who are eligible and standing for this office, once each.
pub spec fn is_right_race(race: Race, db: State, id: Str, office: Office) -> Bool {
  race.office == office.title
    and race.seats == office.seats
    and race.candidates.all_distinct(member => member)
    and every member: Text {
      race.candidates.has(member)
        == (is_nominated(db, id, member, office.id) and is_eligible(db.rolls.row(id), member))
    }
}

// There's a race for each office, in the same order.
pub spec fn are_right_races(races: [Race], db: State, id: Str, election: Election) -> Bool {
  races.size == election.offices.size and every position, office in election.offices {
    is_right_race(races[position], db, id, office)
  }
}

pub spec fn has_right_paper(db: State, id: Str) -> Bool {
  published = db.papers.row(id) else return true
  db.elections.row(id) is some(election) and are_right_races(published.races, db, id, election)
}

// It's this office's, and has just those in the list who are standing for it.
pub spec fn is_race_for(race: Race, office: Office, standing: [Candidate]) -> Bool {
  race.office == office.title
    and race.seats == office.seats
    and if standing.all_distinct(it => it.id) { race.candidates.all_distinct(member => member) }
    and every member in race.candidates {
      any it in standing { it.id == member and it.offices.has(office.id) }
    }
    and every it in standing {
      if it.offices.has(office.id) { race.candidates.has(it.id) }
    }
}
