// Who may see and do what. An export that takes `Staff` is for officers. Each export gets its
// election from here, and doesn't test the user or the stage itself.
import calls
import server/backend { Staff, User }
import server/members { Member }
import ./outcome { Outcome }
import ./paper { Paper, Seat }
import ./roles { Role }
import ./stages
import ./state { Election, State }

pub spec fn is_admitted(user: User) -> Bool { user.role >= Role.member.rank() }

pub spec fn may_see(db: State, user: User, id: Str) -> Bool {
  is_admitted(user) and db.elections.row(id) is not none
}

// Anyone can create an account, so an account alone mustn't be worth a vote.
fn check_admitted(user: User) {
  if user.role < Role.member.rank() {
    fail calls.forbidden("A returning officer has to admit you first.").with_code("waiting")
  }
}

// Mail is sent with no session, and maybe long after it was queued.
pub fn may_be_mailed(member: Member) -> Bool {
  member.role >= Role.member.rank() and not member.invited and not member.disabled
}

// Gives every election with its id, newest first.
pub fn elections(db: State, user: User) -> List<(Text, Election)> {
  check_admitted(user)
  db.elections.all().reversed().to_list()
}

// A member may see any election.
pub fn election(db: State, user: User, id: Str) -> Election {
  check_admitted(user)
  find(db, id)
}

// Gives none until voting has opened.
pub fn published_paper(db: State, user: User, id: Str) -> Paper? {
  _ = election(db, user, id)
  db.papers.get(id)
}

pub fn election_to_set_up(db: State, _officer: Staff, id: Str) -> Election { unpublished(db, id) }

pub fn election_to_stand_in(db: State, user: User, id: Str) -> Election {
  check_admitted(user)
  unpublished(db, id)
}

pub fn paper_to_vote_on(db: State, user: User, id: Str, now: Moment) -> Paper {
  check_admitted(user)
  paper_while_open(db, id, now)
}

pub fn check_may_close(db: State, _officer: Staff, id: Str, now: Moment) {
  _ = paper_while_open(db, id, now)
}

pub fn outcome_to_answer(db: State, user: User, id: Str, seat: Seat) -> Outcome {
  claim succeeds == (is_admitted(user) and stages.awaits_answer(db, id, seat))

  check_admitted(user)
  decided = db.outcomes.get(id) else {
    if db.uncounted.has(id) { fail calls.invalid("This election wasn't counted.") }
    fail calls.invalid("The ballots haven't been counted yet.")
  }

  if not decided.latest.seats().has(seat) {
    fail calls.forbidden("That seat isn't yours. A recount may have changed who holds it.")
  }

  if decided.accepted.has(seat) { fail calls.invalid("You've already accepted that seat.") }
  decided
}

// The timer may run late, so this looks at the deadline too.
fn paper_while_open(db: State, id: Str, now: Moment) -> Paper {
  _ = find(db, id)
  if db.is_closed(id) or db.is_overdue(id, now) { fail calls.invalid("Voting has closed.") }
  db.papers.get(id) else fail calls.invalid("Voting hasn't opened yet.")
}

fn unpublished(db: State, id: Str) -> Election {
  if db.papers.has(id) {
    fail calls.invalid("Voting has already opened, so the ballot paper can't be changed.")
  }

  find(db, id)
}

fn find(db: State, id: Str) -> Election {
  db.elections.get(id)
    else fail calls.not_found("That election has been deleted, or never existed.")
}
