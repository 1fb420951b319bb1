// Opening the vote, which publishes the ballot paper and its tie order.
import calls { Seen }
import random
import server/backend { After, Staff, Tx, User }
import ./access
import ./ballots { Receipt }
import ./closing { Deadline }
import ./nominations { Candidate }
import ./notices
import ./paper { Paper, Race }
import ./rolls
import ./stages
import ./state { Roll, State }

pub data Poll {
  tie_order: List<Text>,
  ballots_cast: Int,
  is_off_roll: Bool,
  receipt: Receipt,
  deadline: Deadline,
}

// Gives none until voting has opened.
export query poll(user: User, db: State, id: Text) -> Poll? {
  claim succeeds == access.may_see(db, user, id)
  claim if succeeds { result?.tie_order == db.papers.row(id)?.tie_order }
  claim if succeeds and result is some(shown) {
    shown.receipt.cast_at == db.ballots.row((id, user.id))?.cast_at
      and shown.ballots_cast == db.ballots.count_in(:under(id))
      and shown.is_off_roll == db.is_off_roll(id, user.id)
      and shown.deadline.closes_at == db.deadlines.row(id)
  }

  published = try access.published_paper(db, user, id)
  Poll {
    tie_order: published.tie_order,
    ballots_cast: db.ballots.count_under(id),
    is_off_roll: db.is_off_roll(id, user.id),
    receipt: ballots.receipt(db, id, user.id),
    deadline: Deadline { closes_at: db.deadlines.get(id) },
  }
}

// The server draws the tie order, and only once, so an officer can't choose it.
export mutation open(
  _: Staff,
  id: Text,
  seen: Seen<List<Race>>,
  closes_at: Moment?,
) -> After<Opening, ()> {
  After(Opening { id, seen, closes_at, lot: u64(Random.below(Int.max_value())) })
}

data Opening { id: Text, seen: Seen<List<Race>>, closes_at: Moment?, lot: u64 }

Opening is backend.Change {
  fn save(self, officer: Staff, edit db: State, edit tx: Tx) {
    claim succeeds
      == (stages.is_nominating(old db, @id)
        and (old db).elections.row(@id) is some(called)
        and not nominations.candidates(old db, @id, called).is_empty()
        and @seen.value == nominations.races(called, nominations.candidates(old db, @id, called))
        and if @closes_at is some(time) { time > old tx.now })
    claim if succeeds {
      db.papers.row(@id)?.races == @seen.value and db.deadlines.row(@id) == @closes_at
    }

    claim if succeeds {
      db.rolls.row(@id) is some(fixed)
        and rolls.are_right_voters(fixed.voters, (old tx).members.list().items)
    }

    election = access.election_to_set_up(db, officer, @id)
    standing = nominations.candidates(db, @id, election)
    races = nominations.races(election, standing)
    @seen.check_unchanged(
      races,
      message: "The offices or candidates have changed. Check them, and try again.",
    )
    if standing.is_empty() {
      fail calls.invalid("Voting can't open until someone is standing.")
    }

    db.papers.insert(@id, Paper { races, tie_order: draw(standing, @lot) })
    db.rolls.insert(@id, Roll { voters: rolls.voters_among(db, tx.members.list().items) })
    closing.schedule(edit db, @id, @closes_at, tx.now)
    notices.announce_voting(edit tx, @id)
  }
}

fn draw(standing: [Candidate], lot: u64) -> List<Text> {
  claim is_permutation(result, standing.map(candidate => candidate.id))
  claim every member in result {
    any candidate in standing { candidate.id == member }
  }

  claim if standing.all_distinct(candidate => candidate.id) {
    result.all_distinct(member => member)
  }

  var order = standing.map(candidate => candidate.id), lots = random.new(lot)
  lots.shuffle(edit order)
  order
}
