// Who may see and do what. An export that takes `Staff` is for officers. Each export gets its
// election from here, and doesn't test the user or the stage itself.
import calls
import server/backend { Staff, User }
import server/members { Member }
import ../share/direction { isolated }
import ./committees
import ./outcome { Outcome }
import ./paper { Paper, Seat }
import ./roles { Role }
import ./stages
import ./state { Election, State }
import ./specs/access_spec { is_admitted }
import ./specs/stage_spec

// Anyone can create an account, so an account alone mustn't be worth a vote.
fn check_admitted(user: User) {
  if user.role < Role.member.rank() {
    fail calls.forbidden("A returning officer has to admit you first.").with_code("waiting")
  }
}

pub fn is_in_good_standing(member: Member) -> Bool {
  member.role >= Role.member.rank() and not member.disabled
}

// Mail is sent with no session, and maybe long after it was queued.
pub fn may_be_mailed(member: Member) -> Bool { is_in_good_standing(member) and not member.invited }

// Call this before any change to an account that would keep its owner from voting.
pub fn check_may_shut_out(db: State, member: Str, now: Moment) {
  claim fails == any id: Text {
    stage_spec.is_voting(db, id, now) and db.rolls.row(id) is some(roll) and roll.has(member)
  }

  voting_in = db.elections.all().to_list().filter(((id, _)) => {
    stages.polls_at(db, id, now) is :open and db.rolls.has(id) and not db.is_off_roll(id, member)
  })

  if voting_in.is_empty() { return }
  titles = voting_in.map(((_, open)) => isolated(open.title)).join(" and ")
  fail calls.forbidden("They're on the roll for {titles}, so that has to wait until voting closes.")
}

// Gives every election with its id, newest first.
pub fn elections(db: State, user: User) -> List<(Text, Election)> {
  check_admitted(user)
  db.elections.all().reversed().to_list()
}

// A member may see any election.
pub fn election(db: State, user: User, id: Str) -> Election {
  check_admitted(user)
  find(db, id)
}

// Gives none until voting has opened.
pub fn published_paper(db: State, user: User, id: Str) -> Paper? {
  _ = election(db, user, id)
  db.papers.get(id)
}

pub fn election_to_set_up(db: State, _officer: Staff, id: Str) -> Election { unpublished(db, id) }

pub fn election_to_list_offices_in(db: State, _officer: Staff, id: Str) -> Election {
  found = unpublished(db, id)
  if found.by_election_of is not none {
    fail calls.invalid("A by-election is for just the vacant seats, so they can't be changed.")
  }

  found
}

pub fn election_to_fill(db: State, _officer: Staff, id: Str, now: Moment) -> Election {
  first = find(db, id)
  if why_no_by_election(db, id, first, now) is some(reason) { fail calls.invalid(reason) }
  first
}

pub fn may_call_by_election(db: State, user: User, id: Str, now: Moment) -> Bool {
  user.role >= Role.officer.rank() and why_no_by_election(db, id, find(db, id), now) is none
}

fn why_no_by_election(db: State, id: Str, first: Election, now: Moment) -> Literal? {
  if first.by_election_of is not none {
    return "This is a by-election. Call another from the first election's page."
  }

  if not stages.is_final(db, id, now) {
    return "A by-election can only be called once the result is final."
  }

  if committees.by_elections_of(db, id).any(it => stages.is_under_way(db, it, now)) {
    return "A by-election is already under way."
  }

  if committees.vacancies(db, id, first).is_empty() { "No seat is vacant." } else { none }
}

pub fn election_to_stand_in(db: State, user: User, id: Str) -> Election {
  check_admitted(user)
  unpublished(db, id)
}

// Winning would give them a second seat on the committee, or an office that they gave up for good.
pub fn check_may_stand(db: State, id: Str, member: Str, office_id: Str) {
  bar = committees.bar_on(db, id, member, office_id) else return
  fail calls.forbidden(match bar {
    :holds_a_seat => "You already have a seat on this committee, and nobody may hold two."
    :declined => "You declined this office, so you can't stand for it again."
  })
}

pub fn paper_to_vote_on(db: State, user: User, id: Str, voter: Str, now: Moment) -> Paper {
  check_admitted(user)
  published = paper_while_open(db, id, now)
  if db.is_off_roll(id, voter) {
    fail calls.forbidden("You aren't on this election's roll, which was fixed when voting opened.")
  }

  published
}

pub fn check_may_close(db: State, _officer: Staff, id: Str, now: Moment) {
  _ = paper_while_open(db, id, now)
}

pub fn outcome_to_answer(db: State, user: User, id: Str, seat: Seat, now: Moment) -> Outcome {
  claim succeeds == (is_admitted(user) and stage_spec.awaits_answer(db, id, seat, now))

  check_admitted(user)
  decided = db.outcomes.get(id) else {
    if db.uncounted.has(id) { fail calls.invalid("This election wasn't counted.") }
    fail calls.invalid("The ballots haven't been counted yet.")
  }

  if not decided.latest.seats().has(seat) {
    fail calls.forbidden("That seat isn't yours. A recount may have changed who holds it.")
  }

  if decided.accepted.has(seat) { fail calls.invalid("You've already accepted that seat.") }
  if now >= decided.answer_by(seat) {
    fail calls.invalid("The time to answer has run out, so you've kept that seat.")
  }

  decided
}

fn paper_while_open(db: State, id: Str, now: Moment) -> Paper {
  _ = find(db, id)
  if stages.polls_at(db, id, now) is :shut { fail calls.invalid("Voting has closed.") }
  db.papers.get(id) else fail calls.invalid("Voting hasn't opened yet.")
}

fn unpublished(db: State, id: Str) -> Election {
  if stages.has_opened(db, id) {
    fail calls.invalid("Voting has already opened, so the ballot paper can't be changed.")
  }

  find(db, id)
}

fn find(db: State, id: Str) -> Election {
  db.elections.get(id)
    else fail calls.not_found("That election has been deleted, or never existed.")
}
