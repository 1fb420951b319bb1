// Opening the vote, which publishes the roll, the ballot paper and its tie order.
import calls { Seen }
import random
import server/backend { After, Staff, Tx, User }
import server/members { Member }
import ../share/turnout { fewest_ballots }
import ./access
import ./ballots { Receipt }
import ./closing { Deadline }
import ./nominations { Candidate }
import ./notices
import ./paper { LeftOff, Paper, Race }
import ./rolls
import ./size_limit
import ./state { database, Election, Roll, State }
import ./specs/access_spec { may_see }
import ./specs/nomination_spec { is_right_list }
import ./specs/roll_spec { are_right_voters, has_right_left_off }
import ./specs/size_limit_spec { is_within_limit }
import ./specs/stage_spec

pub data Poll {
  tie_order: List<Text>,
  ballots_cast: Int,
  is_off_roll: Bool,
  receipt: Receipt,
  deadline: Deadline,
}

// Gives none until voting has opened.
export query poll(user: User, db: State, id: Text) -> Poll? {
  claim succeeds == may_see(db, user, id)
  claim if succeeds { result?.tie_order == db.papers.row(id)?.tie_order }
  claim if succeeds and result is some(shown) {
    shown.receipt.cast_at == db.ballots.row((id, user.id))?.cast_at
      and shown.ballots_cast == db.ballots.count_in(:under(id))
      and shown.is_off_roll == db.is_off_roll(id, user.id)
      and shown.deadline.closes_at == db.deadlines.row(id)
  }

  published = try access.published_paper(db, user, id)
  Poll {
    tie_order: published.tie_order,
    ballots_cast: db.ballots.count_under(id),
    is_off_roll: db.is_off_roll(id, user.id),
    receipt: ballots.receipt(db, id, user.id),
    deadline: Deadline { closes_at: db.deadlines.get(id) },
  }
}

// What opening the vote would publish, if it were done now.
data Plan { roll: Roll, standing: List<Candidate>, lineup: Lineup }

// The part of that which the officer has to have seen.
pub data Lineup { races: List<Race>, left_off: List<LeftOff> }

fn plan_for(db: State, id: Str, election: Election, accounts: [Member]) -> Plan {
  claim are_right_voters(result.roll.voters, accounts)
  claim has_right_left_off(result.roll, nominations.candidates(db, id, election), accounts)
  claim is_right_list(result.standing, db, id, election, result.roll)
  claim result.lineup.races == nominations.races(election, result.standing)
  claim result.lineup.left_off == result.roll.left_off

  nominated = nominations.candidates(db, id, election)
  roll = rolls.draw_up(db, accounts, nominated)
  standing = nominated.filter(candidate => roll.has(candidate.id))
  Plan {
    lineup: Lineup { races: nominations.races(election, standing), left_off: roll.left_off },
    roll,
    standing,
  }
}

pub data Proposal { lineup: Lineup, voters: Int, why_too_large: Text? }

// A query that takes `db` can't read the accounts.
export query proposal(officer: Staff, id: Text) -> Proposal {
  db = database.state()
  election = access.election(db, User.of_staff(officer), id)
  plan = plan_for(db, id, election, database.members().list().items)
  Proposal {
    lineup: plan.lineup,
    voters: plan.roll.voters.size,
    why_too_large: size_limit.why_too_large(plan.lineup.races, plan.roll),
  }
}

// The server draws the tie order, and only once, so an officer can't choose it.
export mutation open(
  _: Staff,
  id: Text,
  seen: Seen<Lineup>,
  closes_at: Moment?,
) -> After<Opening, ()> {
  After(Opening { id, seen, closes_at, lot: u64(Random.below(Int.max_value())) })
}

data Opening { id: Text, seen: Seen<Lineup>, closes_at: Moment?, lot: u64 }

Opening is backend.Change {
  fn save(self, officer: Staff, edit db: State, edit tx: Tx) {
    spec accounts = (old tx).members.list().items
    spec expected =
      (old db).elections.row(@id).map(called => plan_for(old db, @id, called, accounts))
    claim succeeds
      == (stage_spec.is_nominating(old db, @id)
        and expected is some(due)
        and due.roll.voters.size >= 3
        and not due.standing.is_empty()
        and is_within_limit(due.lineup.races, due.roll)
        and @seen.value == due.lineup
        and if @closes_at is some(time) { time > old tx.now })
    claim if succeeds {
      db.papers.row(@id)?.races == @seen.value.races
        and db.rolls.row(@id) == expected?.roll
        and db.deadlines.row(@id) == @closes_at
    }

    election = access.election_to_set_up(db, officer, @id)
    plan = plan_for(db, @id, election, tx.members.list().items)
    @seen.check_unchanged(
      plan.lineup,
      message: "The offices or candidates have changed. Check them, and try again.",
    )
    if plan.roll.voters.size < fewest_ballots {
      fail calls.invalid("Voting can't open with fewer than {fewest_ballots} people on the roll.")
    }

    if plan.standing.is_empty() {
      fail calls.invalid("Voting can't open until someone is standing who will be on the roll.")
    }

    if size_limit.why_too_large(plan.lineup.races, plan.roll) is some(reason) {
      fail calls.invalid(reason)
    }

    db.papers.insert(@id, Paper { races: plan.lineup.races, tie_order: draw(plan.standing, @lot) })
    db.rolls.insert(@id, plan.roll)
    closing.schedule(edit db, @id, @closes_at, tx.now)
    notices.announce_voting(edit tx, @id)
  }
}

fn draw(standing: [Candidate], lot: u64) -> List<Text> {
  claim is_permutation(result, standing.map(candidate => candidate.id))
  claim every member in result {
    any candidate in standing { candidate.id == member }
  }

  claim if standing.all_distinct(candidate => candidate.id) {
    result.all_distinct(member => member)
  }

  var order = standing.map(candidate => candidate.id), lots = random.new(lot)
  lots.shuffle(edit order)
  order
}
