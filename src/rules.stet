// The rules that `State.rules` holds every change to. Each looks at the rows of one table that were
// added, edited or removed.
import server/saved_state { Tx }
import ./ballot_box
import ./committees
import ./counting { RaceCount }
import ./outcome { Outcome }
import ./paper { Paper, Race, Seat }
import ./roles { Role }
import ./stages
import ./state { Office, State }
import ./specs/nomination_spec { are_right_races, is_right_race }

fn is_member(tx: Tx) -> Bool { tx.role >= Role.member.rank() }
fn is_officer(tx: Tx) -> Bool { tx.role >= Role.officer.rank() }

pub fn allow_names(before: State, after: State, tx: Tx) -> Bool {
  after.names.all_changes(before.names, (member, _, _) => member == tx.user_id or is_officer(tx))
}

pub fn allow_elections(before: State, after: State, tx: Tx) -> Bool {
  after.elections.all_changes(
    before.elections,
    (id, existing, _) => is_officer(tx) and (existing is none or not before.papers.has(id)),
  )
}

// Nominations go by an office's id, so a new title would put its candidates up for something else.
pub fn offices_keep_their_titles(before: State, after: State) -> Bool {
  after.elections.all_changes(before.elections, (_, previous, next) => {
    (some(was), some(now)) = (previous, next) else return true
    was.offices.all(listed => now.offices.all(it => it.id != listed.id or it.title == listed.title))
  })
}

pub fn allow_by_elections(before: State, after: State, tx: Tx) -> Bool {
  after.elections.all_changes(before.elections, (id, previous, next) => {
    (none, some(called)) = (previous, next) else return true
    first = called.by_election_of else return true
    before.elections.get(first) is some(election)
      and election.by_election_of is none
      and stages.is_final(before, first, tx.now)
      and committees.by_elections_of(after, first)
        .all(other => other == id or not stages.is_under_way(before, other, tx.now))
      and not called.offices.is_empty()
      and called.offices == committees.vacancies(before, first, election)
  })
}

pub fn by_elections_keep_their_seats(before: State, after: State) -> Bool {
  after.elections.all_changes(before.elections, (_, previous, next) => {
    (some(was), some(now)) = (previous, next) else return true
    now.by_election_of == was.by_election_of
      and (was.by_election_of is none or now.offices == was.offices)
  })
}

pub fn allow_nominations(before: State, after: State, tx: Tx) -> Bool {
  after.nominations.all_changes(before.nominations, ((id, member), _, nomination) => {
    if not after.elections.has(id) { return nomination is none }
    member == tx.user_id and is_member(tx) and not before.papers.has(id)
  })
}

pub fn nobody_barred_stands(before: State, after: State) -> Bool {
  after.nominations.all_changes(before.nominations, ((id, member), previous, next) => {
    nomination = next else return true
    nomination.offices.all(office => {
      previous?.offices.has(office) == true or committees.bar_on(after, id, member, office) is none
    })
  })
}

pub fn allow_papers(before: State, after: State, tx: Tx) -> Bool {
  after.papers.all_changes(before.papers, (_, published, _) => published is none and is_officer(tx))
}

pub fn allow_rolls(before: State, after: State) -> Bool {
  after.papers.all_changes(before.papers, (id, _, _) => after.rolls.has(id))
    and after.rolls.all_changes(before.rolls, (id, fixed, _) => {
      fixed is none and not before.papers.has(id) and after.papers.has(id)
    })
}

pub fn rolls_suit_papers(before: State, after: State) -> Bool {
  after.rolls.all_changes(before.rolls, (id, _, fixed) => {
    (some(roll), some(published)) = (fixed, after.papers.get(id)) else return false
    roll.voters.size >= 3
      and not published.tie_order.is_empty()
      and published.tie_order.all(member => roll.has(member))
  })
}

pub fn papers_match_nominations(before: State, after: State) -> Bool {
  after.papers.all_changes(before.papers, (id, _, published) => {
    published is some(new_paper) and matches_nominations(after, id, new_paper)
  })
}

fn matches_nominations(db: State, id: Str, published: Paper) -> Bool {
  claim result
    == (db.elections.row(id) is some(election)
      and are_right_races(published.races, db, id, election))

  offices = db.elections.get(id)?.offices else return false
  if published.races.size != offices.size { return false }
  for position, office in offices {
    if not matches_office(db, id, published.races[position], office) { return false }
  }

  true
}

fn matches_office(db: State, id: Str, race: Race, office: Office) -> Bool {
  claim result == is_right_race(race, db, id, office)

  rows = db.nominations.all().under(id).to_list()
  prove every row in rows { row.0.0 == id }

  prove every member: Text {
    if db.nominations.row((id, member)) is not none {
      any row in rows { row.0.1 == member }
    }
  }

  race.office == office.title
    and race.seats == office.seats
    and has_no_repeats(race.candidates)
    and race.candidates.all(member => db.nominations.has((id, member)))
    and rows.all(((key, it)) => {
      race.candidates.has(key.1) == (it.offices.has(office.id) and not db.is_off_roll(id, key.1))
    })
}

fn has_no_repeats(members: [Text]) -> Bool {
  claim result == members.all_distinct(member => member)

  for position, member in members {
    if members[..position].has(member) { return false }
  }

  true
}

pub fn tie_orders_are_sound(before: State, after: State) -> Bool {
  after.papers.all_changes(before.papers, (_, _, published) => {
    new_paper = published else return true
    has_sound_tie_order(new_paper)
  })
}

// Paper's own `where` says that no candidate is left out.
fn has_sound_tie_order(published: Paper) -> Bool {
  has_no_repeats(published.tie_order)
    and published.tie_order.all(member => published.races.any(race => race.candidates.has(member)))
}

pub fn allow_deadlines(before: State, after: State, tx: Tx) -> Bool {
  after.deadlines.all_changes(before.deadlines, (id, _, deadline) => {
    if stages.has_closed(after, id) and deadline is none { return true }
    is_officer(tx) and not (before.papers.has(id) and stages.is_overdue(before, id, tx.now))
  })
}

pub fn allow_ballots(before: State, after: State, tx: Tx) -> Bool {
  after.ballots.all_changes(before.ballots, ((id, voter), _, envelope) => {
    envelope is not none
      and voter == tx.user_id
      and is_member(tx)
      and before.papers.has(id)
      and not stages.has_closed(after, id)
      and not stages.is_overdue(before, id, tx.now)
  })
}

pub fn voters_are_on_rolls(before: State, after: State) -> Bool {
  after.ballots.all_changes(before.ballots, ((id, voter), _, _) => not after.is_off_roll(id, voter))
}

pub fn ballots_fit_papers(before: State, after: State) -> Bool {
  after.ballots.all_changes(before.ballots, ((id, _), _, envelope) => {
    envelope is some(cast)
      and after.papers.get(id) is some(published)
      and published.allows(ballot_box.open(cast))
  })
}

pub fn allow_closing(before: State, after: State, tx: Tx) -> Bool {
  after.outcomes.all_changes(before.outcomes, (id, previous, next) => {
    decided = next else return false
    if previous is not none { return true }
    may_close(before, id, tx)
      and not after.uncounted.has(id)
      and decided.latest.declined.is_empty()
      and decided.accepted.is_empty()
      and decided.earlier.is_empty()
  })
}

pub fn allow_uncounted(before: State, after: State, tx: Tx) -> Bool {
  after.uncounted.all_changes(before.uncounted, (id, previous, _) => {
    previous is none
      and may_close(before, id, tx)
      and not after.outcomes.has(id)
      and after.ballots.count_under(id) < 3
  })
}

fn may_close(db: State, id: Str, tx: Tx) -> Bool {
  db.papers.has(id) and (is_officer(tx) or stages.is_overdue(db, id, tx.now))
}

// A recount has the same ballots as the first count, so an older release's result can still have
// one.
pub fn counts_have_enough_ballots(before: State, after: State) -> Bool {
  after.outcomes.all_changes(
    before.outcomes,
    (id, previous, _) => previous is not none or after.ballots.count_under(id) >= 3,
  )
}

pub fn allow_answers(before: State, after: State, tx: Tx) -> Bool {
  after.outcomes.all_changes(before.outcomes, (_, previous, next) => {
    (some(was), some(now)) = (previous, next) else return true
    is_acceptance(was, now, tx.user_id) or is_decline(was, now, tx.user_id)
  })
}

fn is_acceptance(was: Outcome, now: Outcome, member: Str) -> Bool {
  adds_own_seat(was.accepted, now.accepted, was, member)
    and now.latest == was.latest
    and now.earlier == was.earlier
}

fn is_decline(was: Outcome, now: Outcome, member: Str) -> Bool {
  adds_own_seat(was.latest.declined, now.latest.declined, was, member)
    and now.accepted == was.accepted
    and now.earlier == was.earlier + [was.latest]
}

// Whether `longer` is `seats` and one more, which this member held and hadn't accepted.
fn adds_own_seat(seats: [Seat], longer: [Seat], was: Outcome, member: Str) -> Bool {
  seat = longer.last() else return false
  longer == seats + [seat]
    and seat.member == member
    and was.latest.races.get(seat.race) is some(race)
    and race.elects(member)
    and not was.accepted.has(seat)
}

// A winner's time runs from a count, so each has to have its true date.
pub fn answers_are_in_time(before: State, after: State, tx: Tx) -> Bool {
  after.outcomes.all_changes(before.outcomes, (_, previous, next) => {
    saved = next else return true
    was = previous else return saved.latest.at == tx.now
    is_recount = saved.accepted == was.accepted
    answered = if is_recount { saved.latest.declined.last() } else { saved.accepted.last() }
    answered is some(seat)
      and tx.now < was.answer_by(seat)
      and (not is_recount or saved.latest.at == tx.now)
  })
}

pub fn followed_results_stand(before: State, after: State) -> Bool {
  after.outcomes.all_changes(before.outcomes, (id, _, _) => not committees.is_followed(before, id))
}

pub fn counts_match_ballots(before: State, after: State) -> Bool {
  after.outcomes.all_changes(before.outcomes, (id, _, next) => {
    saved = next?.latest else return false
    after.papers.has(id) and saved == ballot_box.count(after, id, saved.declined, saved.at)
  })
}

pub fn nobody_holds_two_seats(before: State, after: State) -> Bool {
  after.outcomes.all_new_values(
    before.outcomes,
    decided => decided.latest.races,
    races => has_distinct_winners(races),
  )
}

fn has_distinct_winners(races: [RaceCount]) -> Bool {
  for position, race in races {
    if not has_no_repeats(race.rounds.map(round => round.winner))
        or race.rounds.any(round => races[..position].any(higher => higher.elects(round.winner))) {
      return false
    }
  }

  true
}
