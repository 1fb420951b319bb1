// What the server saves, and the rules that it follows. Rows are held in memory, and each change is
// synced to a log on disk before the reply is sent.
import server/members
import server/private_rows { Private }
import server/saved_state
import server/store
import ./outcome { Outcome }
import ./paper { Ballot, LeftOff, NumberOfSeats, Paper }
import ./roles { Role }
import ./rules
import ./specs/by_election_spec { are_two_under_way, follows, has_no_strays, stands_wrongly }
import ./specs/nomination_spec { has_right_paper }
import ./specs/saved_count_spec
import ./specs/size_limit_spec { is_within_limit }
import ./specs/stage_spec

// A form shows the message that follows each `where`.
pub type UserName = Text
  where not it.is_blank() and it.char_count() <= 100, "Enter a name of up to 100 characters."

pub type Title = Text
  where not it.is_blank() and it.char_count() <= 80, "Enter a title of up to 80 characters."

pub type Note = Text where it.char_count() <= 500, "Keep this to 500 characters."

pub data Office { id: Text, title: Title, seats: NumberOfSeats = 1 }

// The most senior office is first.
pub data Election {
  title: Title,
  note: Note,
  offices: List<Office> = [],
  by_election_of: Text? = none,  // The first election, whose vacant seats this one is for.
}

pub data ElectionIndexes { first: store.Index<Text> }

pub ElectionIndexes is store.Indexes<Text, Election> {
  fn add_keys(edit self, _id: Text, election: Election) {
    if election.by_election_of is some(first) { @first.add(first) }
  }
}

// `offices` has ids. One that its election no longer has counts for nothing.
pub data Nomination { offices: List<Text> = [], statement: Note = "" }

// The name is a copy, since an invitation can be sent again under another, or withdrawn later.
pub data Voter { id: Text, name: Text }

pub data Roll { voters: List<Voter>, left_off: List<LeftOff> = [] }

pub fn Roll.has(self, member: Str) -> Bool {
  // The rules and the code both call this, so only this claim would notice a mistake in it.
  claim result == any voter in @voters { voter.id == member }

  @voters.any(voter => voter.id == member)
}

// main.stet lists the only code that can look inside.
pub data Envelope { cast_at: Moment, ballot: Private<Ballot> }

pub data DeadlineIndexes { due: store.Due }

pub DeadlineIndexes is store.Indexes<Text, Moment> {
  fn add_keys(edit self, _id: Text, closes_at: Moment) { @due.add(closes_at) }
}

pub type State {
  // By user id. Show these to others, and not email addresses.
  pub names: store.Table<Text, UserName> = store.Table(),

  // By id.
  pub elections: store.Table<Text, Election, store.InMemory, ElectionIndexes> = store.Table(),

  // By election and member.
  pub nominations: store.Table<(Text, Text), Nomination> = store.Table(),

  // By election. It gets its paper when voting opens.
  pub papers: store.Table<Text, Paper> = store.Table(),

  // By election. It gets its roll with its paper, unless an older release opened its voting.
  pub rolls: store.Table<Text, Roll> = store.Table(),

  // By election, while its voting is set to close by itself.
  pub deadlines: store.Table<Text, Moment, store.InMemory, DeadlineIndexes> = store.Table(),

  // By election and voter, so nobody can have two.
  pub ballots: store.Table<(Text, Text), Envelope> = store.Table(),

  // By election. It gets its outcome when voting closes, if it has enough ballots.
  pub outcomes: store.Table<Text, Outcome> = store.Table(),

  // By election, the time at which it was closed with too few ballots to count.
  pub uncounted: store.Table<Text, Moment> = store.Table(),
}

pub State is store.Tables

// An election that has no roll leaves nobody out.
pub fn State.is_off_roll(self, id: Str, member: Str) -> Bool {
  claim result == (@rolls.row(id) is some(fixed) and not fixed.has(member))

  @rolls.read(id, roll => roll.has(member)) == false
}

pub const database = saved_state.Database<State>.new()

// Users sign in with an email address that they've shown is theirs. Their session is in a cookie.
pub const store_options: saved_state.Options = saved_state.Options {
  members: members.Options {
    token_transport: :cookie,
    names: :confirmed_emails,
    // So that an admin who leaves can be removed by another. Any admin can then demote or disable
    // the rest.
    top_role: Role.admin.rank(),
  },
}

pub State is saved_state.Stored {
  keeps_members = true
  keeps_jobs = true
  staff_role = Role.officer.rank()  // The lowest rank for an export that takes `Staff`.

  // This runs after every change, whichever mutation, job or sign-up made it. If a rule is broken,
  // nothing is saved. Each `proved require` also has the prover show that no change breaks that
  // one.
  fn rules(before: State, after: State, edit tx: saved_state.Tx) {
    // A new table won't compile until it's listed here, as a reminder to give it a rule.
    State {
      names: _,
      elections: _,
      nominations: _,
      papers: _,
      rolls: _,
      deadlines: _,
      ballots: _,
      outcomes: _,
      uncounted: _,
    } = after

    tx.guard_rule(
      "only an officer can set someone else's name",
      rules.allow_names(before, after, tx),
    )

    kept_elections = tx.keeps_rule(
      "only an officer sets up an election, and only until voting opens",
      rules.allow_elections(before, after, tx),
    )
    proved require kept_elections

    // A proof can't know that a new office's id is unlike the others'.
    tx.guard_rule("an office is never renamed", rules.offices_keep_their_titles(before, after))

    kept_calls = tx.keeps_rule(
      "a by-election is for just a final result's vacant seats, and no other is under way",
      rules.allow_by_elections(before, after, tx),
    )
    proved require kept_calls

    kept_vacancies = tx.keeps_rule(
      "a by-election keeps its first election, its offices and their seats",
      rules.by_elections_keep_their_seats(before, after),
    )
    proved require kept_vacancies

    kept_nominations = tx.keeps_rule(
      "members only put themselves forward or withdraw, and only until voting opens",
      rules.allow_nominations(before, after, tx),
    )
    proved require kept_nominations

    kept_bars = tx.keeps_rule(
      "nobody stands in a by-election who has a seat, or for an office that they declined",
      rules.nobody_barred_stands(before, after),
    )
    proved require kept_bars

    kept_papers = tx.keeps_rule(
      "only an officer publishes a ballot paper, and it never changes",
      rules.allow_papers(before, after, tx),
    )
    proved require kept_papers

    kept_rolls = tx.keeps_rule(
      "an election gets its roll as voting opens, and it never changes",
      rules.allow_rolls(before, after),
    )
    proved require kept_rolls

    kept_openings = tx.keeps_rule(
      "voting opens with at least three on the roll, and with candidates who are all on it",
      rules.rolls_suit_papers(before, after),
    )
    proved require kept_openings

    kept_deadlines = tx.keeps_rule(
      "only an officer moves a deadline, and not once it has passed",
      rules.allow_deadlines(before, after, tx),
    )
    proved require kept_deadlines

    kept_ballots = tx.keeps_rule(
      "members cast only their own ballots, and only while voting is open",
      rules.allow_ballots(before, after, tx),
    )
    proved require kept_ballots

    kept_voters =
      tx.keeps_rule("nobody who is off the roll votes", rules.voters_are_on_rolls(before, after))
    proved require kept_voters

    tx.guard_rule(
      "a ballot ranks only candidates, once each",
      rules.ballots_fit_papers(before, after),
    )

    kept_closing = tx.keeps_rule(
      "only an officer or the deadline closes the voting, and it never reopens",
      rules.allow_closing(before, after, tx),
    )
    proved require kept_closing

    kept_turnout = tx.keeps_rule(
      "an election is never counted with fewer than three ballots",
      rules.counts_have_enough_ballots(before, after),
    )
    proved require kept_turnout

    kept_uncounted = tx.keeps_rule(
      "an election ends uncounted only if it closes with too few ballots, and it stays so",
      rules.allow_uncounted(before, after, tx),
    )
    proved require kept_uncounted

    kept_answers = tx.keeps_rule(
      "a result changes only when a winner accepts or declines their own seat",
      rules.allow_answers(before, after, tx),
    )
    proved require kept_answers

    kept_time_limits = tx.keeps_rule(
      "a winner answers only until their time runs out",
      rules.answers_are_in_time(before, after, tx),
    )
    proved require kept_time_limits

    // Such a result was final, but a clock that's set back would give its winners time to answer.
    tx.guard_rule(
      "a result never changes once a by-election follows it",
      rules.followed_results_stand(before, after),
      message: "A by-election has been called since, so this result can't change.",
    )

    tx.guard_rule("a result is the count of its ballots", rules.counts_match_ballots(before, after))

    // That guard shares its count with the code that it checks, and this doesn't. It's true of an
    // election that has no result, so it's true of each from the start.
    if not tx.skips_proof {
      proved require every id: Text {
        if saved_count_spec.are_right(before, id) { saved_count_spec.are_right(after, id) }
      }

      // Likewise, no later change to an election or a nomination leaves its paper behind.
      proved require every id: Text {
        if has_right_paper(before, id) { has_right_paper(after, id) }
      }

      // Voting never opens on an election that's too large. One that's already open is let be.
      proved require every id: Text {
        if before.papers.row(id) is none and after.papers.row(id) is some(published) {
          after.rolls.row(id) is some(roll) and is_within_limit(published.races, roll)
        }
      }

      // A by-election's first election is final, so it keeps its counts, answers and time limits.
      proved require every id: Text {
        if stage_spec.is_final(before, id, tx.now) {
          after.outcomes.row(id) == before.outcomes.row(id)
        }
      }

      // No change leaves an election with two by-elections under way.
      proved require every one: Text, other: Text, first: Text {
        if are_two_under_way(after, one, other, first, tx.now) {
          are_two_under_way(before, one, other, first, tx.now)
        }
      }

      proved require every id: Text {
        if has_no_strays(before, id) { has_no_strays(after, id) }
      }

      // No later change leaves someone standing in a by-election who couldn't stand in it now. The
      // guard above refuses those that this leaves out, which change a result that it follows.
      proved require every id: Text, earlier: Text, member: Text, office: Text {
        if (not follows(before, id, earlier)
              or after.outcomes.row(earlier) == before.outcomes.row(earlier))
            and has_no_strays(before, id)
            and has_no_strays(before, earlier)
            and stands_wrongly(after, id, earlier, member, office) {
          stands_wrongly(before, id, earlier, member, office)
        }
      }
    }
  }

  // A new release also tests this on the rows that it starts with.
  fn invariants(before: State, after: State, edit checks: saved_state.Checks) {
    kept_one_seat =
      checks.keeps_rule("nobody holds two seats", rules.nobody_holds_two_seats(before, after))
    proved require kept_one_seat

    kept_tie_orders = checks.keeps_rule(
      "a tie order has each candidate just once, and nobody else",
      rules.tie_orders_are_sound(before, after),
    )
    proved require kept_tie_orders

    kept_candidates = checks.keeps_rule(
      "a ballot paper has just those on its roll who stood",
      rules.papers_match_nominations(before, after),
    )
    proved require kept_candidates
  }
}
