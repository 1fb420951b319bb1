// What the rules for by-elections mean, for the claims about them.
import ../by_elections { Winner }
import ../committees { by_elections_of }
import ../paper { Seat }
import ../state { Election, Office, State }
import ./counting_spec { has_seat }
import ./nomination_spec { has_right_paper, is_nominated }
import ./saved_count_spec
import ./stage_spec

pub spec fn is_by_election_of(db: State, id: Str, first: Str) -> Bool {
  db.elections.row(id) is some(election) and election.by_election_of is some(it) and it == first
}

pub spec fn is_under_way_for(db: State, id: Str, first: Str, now: Moment) -> Bool {
  is_by_election_of(db, id, first)
    and not stage_spec.is_final(db, id, now)
    and db.uncounted.row(id) is none
}

pub spec fn are_two_under_way(db: State, one: Str, other: Str, first: Str, now: Moment) -> Bool {
  one != other and is_under_way_for(db, one, first, now) and is_under_way_for(db, other, first, now)
}

// Only a change can put a by-election under way, and not the passing of time.
pub proof fn time_starts_no_by_election(
  db: State,
  id: Str,
  first: Str,
  now: Moment,
  later: Moment,
) {
  claim if now <= later and is_under_way_for(db, id, first, later) {
    is_under_way_for(db, id, first, now)
  }
}

pub spec fn may_have_by_election(db: State, first: Str, now: Moment) -> Bool {
  db.elections.row(first) is some(election)
    and election.by_election_of is none
    and stage_spec.is_final(db, first, now)
    and every id: Text { not is_under_way_for(db, id, first, now) }
    and any office in election.offices { vacant_seats(db, first, office) > 0 }
}

// They're the offices that have vacant seats, in their order, each with that many.
pub spec fn are_the_vacancies(
  offices: [Office],
  db: State,
  first: Str,
  election: Election,
) -> Bool {
  offices.map(it => (it.id, it.title, Int(it.seats)))
    == election.offices
      .filter(it => vacant_seats(db, first, it) > 0)
      .map(it => (it.id, it.title, vacant_seats(db, first, it)))
}

pub spec fn vacant_seats(db: State, first: Str, office: Office) -> Int {
  office.seats
    - holders_from(db, first, office.id)
    - by_elections_of(db, first).sum(id => holders_from(db, id, office.id))
}

// How many of an office's holders this one election's latest count gives.
pub spec fn holders_from(db: State, id: Str, office_id: Str) -> Int {
  (some(saved), some(race)) = (db.outcomes.row(id), position_of(db, id, office_id)) else return 0
  saved.latest.races.get(race)?.rounds.size else 0
}

spec fn position_of(db: State, id: Str, office_id: Str) -> Size? {
  election = try db.elections.row(id)
  election.offices.find_where(office => office.id == office_id)
}

// `id` is a by-election, and `earlier` is its first election or one that was called for it before.
pub spec fn follows(db: State, id: Str, earlier: Str) -> Bool {
  db.elections.row(id)?.by_election_of is some(first)
    and (earlier == first or (is_by_election_of(db, earlier, first) and earlier < id))
}

pub spec fn is_elected(db: State, id: Str, member: Str) -> Bool {
  db.outcomes.row(id) is some(saved)
    and any count in saved.latest.races { has_seat(member, count.rounds) }
}

// They won a seat in this election, or declined this office in it.
pub spec fn rules_out(db: State, id: Str, member: Text, office_id: Str) -> Bool {
  is_elected(db, id, member)
    or ((db.outcomes.row(id), position_of(db, id, office_id)) is (some(saved), some(race))
      and saved.latest.declined.has(Seat { race, member }))
}

pub spec fn may_stand(db: State, id: Str, member: Text, office_id: Str) -> Bool {
  every earlier: Text {
    if follows(db, id, earlier) { not rules_out(db, earlier, member, office_id) }
  }
}

// Nothing is saved for an election that doesn't exist, so a new one starts with nothing.
pub spec fn has_no_strays(db: State, id: Str) -> Bool {
  (db.outcomes.row(id) is none or db.papers.row(id) is not none)
    and if db.elections.row(id) is none {
      db.papers.row(id) is none and every member: Text { db.nominations.row((id, member)) is none }
    }
}

pub spec fn stands_wrongly(
  db: State,
  id: Str,
  earlier: Str,
  member: Text,
  office_id: Text,
) -> Bool {
  follows(db, id, earlier)
    and is_nominated(db, id, member, office_id)
    and rules_out(db, earlier, member, office_id)
}

// `State.rules` has every change keep what this requires. So a by-election gives nobody a second
// seat on its committee, nor an office that they had declined.
pub proof fn nobody_is_elected_twice(db: State, id: Str, earlier: Str, seat: Seat) {
  require saved_count_spec.are_right(db, id), has_right_paper(db, id)
  require every office_id: Text { not stands_wrongly(db, id, earlier, seat.member, office_id) }
  claim if follows(db, id, earlier) and db.outcomes.row(id)?.latest.gives(seat) == true {
    not is_elected(db, earlier, seat.member)
      and db.elections.row(id)?.offices.get(seat.race) is some(office)
      and not rules_out(db, earlier, seat.member, office.id)
  }
}

// They're the winners of just those of an election's by-elections that are final.
pub spec fn are_the_by_elected(shown: [Winner], db: State, first: Str, now: Moment) -> Bool {
  every winner in shown {
    any id: Text {
      is_by_election_of(db, id, first)
        and stage_spec.is_final(db, id, now)
        and shows_winner(winner, db, id)
    }
  }
    and every id: Text {
      if is_by_election_of(db, id, first) and stage_spec.is_final(db, id, now) {
        lists_each_winner(shown, db, id)
      }
    }
}

// They won that office, and are shown as having accepted it if they did, or else as having kept it.
pub spec fn shows_winner(shown: Winner, db: State, id: Str) -> Bool {
  (db.elections.row(id), db.outcomes.row(id)) is (some(election), some(saved)) and any race: Size {
    seat = Seat { race, member: shown.id }
    saved.latest.gives(seat)
      and election.offices.get(race)?.id == shown.office
      and if saved.accepted.has(seat) { shown.answer is :accepted } else { shown.answer is :kept }
  }
}

pub spec fn lists_each_winner(shown: [Winner], db: State, id: Str) -> Bool {
  (db.elections.row(id), db.outcomes.row(id)) is (some(election), some(saved))
    and every seat: Seat {
      if saved.latest.gives(seat) {
        any winner in shown {
          winner.id == seat.member and election.offices.get(seat.race)?.id == winner.office
        }
      }
    }
}
