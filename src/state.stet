// What the server saves. Rows are held in memory, and each change is synced to a log on disk before
// the reply is sent.
import server/members
import server/private_rows { Private }
import server/saved_state
import server/store
import ./outcome { Outcome }
import ./paper { Ballot, LeftOff, NumberOfSeats, Paper }
import ./roles { Role }
import ./rules/answer_rules
import ./rules/ballot_rules
import ./rules/by_election_rules
import ./rules/closing_rules
import ./rules/count_rules
import ./rules/name_rules
import ./rules/opening_rules
import ./rules/setup_rules

// A form shows the message that follows each `where`.
pub type UserName = Text
  where not it.is_blank() and it.char_count() <= 100, "Enter a name of up to 100 characters."

pub type Title = Text
  where not it.is_blank() and it.char_count() <= 80, "Enter a title of up to 80 characters."

pub type Note = Text where it.char_count() <= 500, "Keep this to 500 characters."

pub data Office { id: Text, title: Title, seats: NumberOfSeats = 1 }

// The most senior office is first.
pub data Election {
  title: Title,
  note: Note,
  offices: List<Office> = [],
  by_election_of: Text? = none,  // The first election, whose vacant seats this one is for.
}

pub data ElectionIndexes { first: store.Index<Text> }

pub ElectionIndexes is store.Indexes<Text, Election> {
  fn add_keys(edit self, _id: Text, election: Election) {
    if election.by_election_of is some(first) { @first.add(first) }
  }
}

// `offices` has ids. One that its election no longer has counts for nothing.
pub data Nomination { offices: List<Text> = [], statement: Note = "" }

// The name is a copy, since an invitation can be sent again under another, or withdrawn later.
pub data Voter { id: Text, name: Text }

pub data Roll { voters: List<Voter>, left_off: List<LeftOff> = [] }

pub fn Roll.has(self, member: Str) -> Bool {
  // The rules and the code both call this, so only this claim would notice a mistake in it.
  claim result == any voter in @voters { voter.id == member }

  @voters.any(voter => voter.id == member)
}

// main.stet lists the only code that can look inside.
pub data Envelope { cast_at: Moment, ballot: Private<Ballot> }

pub data DeadlineIndexes { due: store.Due }

pub DeadlineIndexes is store.Indexes<Text, Moment> {
  fn add_keys(edit self, _id: Text, closes_at: Moment) { @due.add(closes_at) }
}

pub type State {
  // By user id. Show these to others, and not email addresses.
  pub names: store.Table<Text, UserName> = store.Table(),

  // By id.
  pub elections: store.Table<Text, Election, store.InMemory, ElectionIndexes> = store.Table(),

  // By election and member.
  pub nominations: store.Table<(Text, Text), Nomination> = store.Table(),

  // By election. It gets its paper when voting opens.
  pub papers: store.Table<Text, Paper> = store.Table(),

  // By election. It gets its roll with its paper, unless an older release opened its voting.
  pub rolls: store.Table<Text, Roll> = store.Table(),

  // By election, while its voting is set to close by itself.
  pub deadlines: store.Table<Text, Moment, store.InMemory, DeadlineIndexes> = store.Table(),

  // By election and voter, so nobody can have two.
  pub ballots: store.Table<(Text, Text), Envelope> = store.Table(),

  // By election. It gets its outcome when voting closes, if it has enough ballots.
  pub outcomes: store.Table<Text, Outcome> = store.Table(),

  // By election, the time at which it was closed with too few ballots to count.
  pub uncounted: store.Table<Text, Moment> = store.Table(),
}

pub State is store.Tables

// An election that has no roll leaves nobody out.
pub fn State.is_off_roll(self, id: Str, member: Str) -> Bool {
  claim result == (@rolls.row(id) is some(fixed) and not fixed.has(member))

  @rolls.read(id, roll => roll.has(member)) == false
}

pub const database = saved_state.Database<State>.new()

// Users sign in with an email address that they've shown is theirs. Their session is in a cookie.
pub const store_options: saved_state.Options = saved_state.Options {
  members: members.Options {
    token_transport: :cookie,
    names: :confirmed_emails,
    // So that an admin who leaves can be removed by another. Any admin can then demote or disable
    // the rest.
    top_role: Role.admin.rank(),
  },
}

pub State is saved_state.Stored {
  keeps_members = true
  keeps_jobs = true
  staff_role = Role.officer.rank()  // The lowest rank for an export that takes `Staff`.

  // This runs after every change, whichever mutation, job or sign-up made it. If a rule is broken,
  // nothing is saved. Each file in rules/ has one subject's rules, which are of three kinds:
  // - A `guard_rule` is tested on the rows that were added, edited or removed.
  // - A `keeps_rule` is tested too, and its `proved require` shows that no change breaks it.
  // - A `proved require` by itself is only proved. Those are under `if not tx.skips_proof`, which
  //   leaves out just the tests that break a rule on purpose.
  fn rules(before: State, after: State, edit tx: saved_state.Tx) {
    // A new table won't compile until it's listed here, as a reminder to give it a rule.
    State {
      names: _,
      elections: _,
      nominations: _,
      papers: _,
      rolls: _,
      deadlines: _,
      ballots: _,
      outcomes: _,
      uncounted: _,
    } = after

    name_rules.check(before, after, edit tx)
    setup_rules.check(before, after, edit tx)
    by_election_rules.check(before, after, edit tx)
    opening_rules.check(before, after, edit tx)
    ballot_rules.check(before, after, edit tx)
    closing_rules.check(before, after, edit tx)
    answer_rules.check(before, after, edit tx)
    count_rules.check(before, after, edit tx)

    // With a line of its own, this hands those files' proofs on to each change that calls it.
    // Without one, it would have to prove them itself, of any two states at all.
    proved require true
  }

  // A new release also tests these on the rows that it starts with.
  fn invariants(before: State, after: State, edit checks: saved_state.Checks) {
    count_rules.check_invariants(before, after, edit checks)
    opening_rules.check_invariants(before, after, edit checks)
    proved require true  // as in `rules`
  }
}
