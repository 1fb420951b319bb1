// The rules for what's published when voting opens: the ballot paper, its tie order and the roll.
import server/saved_state { Checks, Tx }
import ../paper { Paper, Race }
import ../specs/nomination_spec { are_right_races, has_right_paper, is_right_race }
import ../specs/size_limit_spec { is_within_limit }
import ../state { Office, State }
import ./common { ballots_needed, has_no_repeats, is_officer }

pub fn check(before: State, after: State, edit tx: Tx) {
  // A ballot goes by position on its paper, so a change would give its votes to something else.
  kept_papers = tx.keeps_rule(
    "only an officer publishes a ballot paper, and it never changes",
    allow_papers(before, after, tx),
  )
  proved require kept_papers

  // Otherwise an officer could add voters, or drop them, during the vote.
  kept_rolls = tx.keeps_rule(
    "an election gets its roll as voting opens, and it never changes",
    allow_rolls(before, after),
  )
  proved require kept_rolls

  // A smaller roll could never be counted, and someone who isn't a member mustn't be elected.
  kept_openings = tx.keeps_rule(
    "voting opens with at least three on the roll, and with candidates who are all on it",
    rolls_suit_papers(before, after),
  )
  proved require kept_openings

  if not tx.skips_proof {
    // An invariant below tests a paper as it's published. This shows that no later change to an
    // election or a nomination leaves the paper behind.
    proved require every id: Text {
      if has_right_paper(before, id) { has_right_paper(after, id) }
    }

    // Voting never opens on an election that's too large to finish. One that's already open is let
    // be.
    proved require every id: Text {
      if before.papers.row(id) is none and after.papers.row(id) is some(published) {
        after.rolls.row(id) is some(roll) and is_within_limit(published.races, roll)
      }
    }
  }
}

pub fn check_invariants(before: State, after: State, edit checks: Checks) {
  // The count takes its candidates from the tie order, so a repeat would be counted twice.
  kept_tie_orders = checks.keeps_rule(
    "a tie order has each candidate just once, and nobody else",
    tie_orders_are_sound(before, after),
  )
  proved require kept_tie_orders

  // Otherwise whoever opens the vote could choose the candidates.
  kept_candidates = checks.keeps_rule(
    "a ballot paper has just those on its roll who stood",
    papers_match_nominations(before, after),
  )
  proved require kept_candidates
}

fn allow_papers(before: State, after: State, tx: Tx) -> Bool {
  after.papers.all_changes(before.papers, (_, published, _) => published is none and is_officer(tx))
}

// This looks at the changes to two tables, since neither a paper nor a roll may come alone.
fn allow_rolls(before: State, after: State) -> Bool {
  after.papers.all_changes(before.papers, (id, _, _) => after.rolls.has(id))
    and after.rolls.all_changes(before.rolls, (id, fixed, _) => {
      fixed is none and not before.papers.has(id) and after.papers.has(id)
    })
}

fn rolls_suit_papers(before: State, after: State) -> Bool {
  after.rolls.all_changes(before.rolls, (id, _, fixed) => {
    (some(roll), some(published)) = (fixed, after.papers.get(id)) else return false
    roll.voters.size >= ballots_needed
      and not published.tie_order.is_empty()
      and published.tie_order.all(member => roll.has(member))
  })
}

fn tie_orders_are_sound(before: State, after: State) -> Bool {
  after.papers.all_changes(before.papers, (_, _, published) => {
    new_paper = published else return true
    has_sound_tie_order(new_paper)
  })
}

// Paper's own `where` says that no candidate is left out.
fn has_sound_tie_order(published: Paper) -> Bool {
  has_no_repeats(published.tie_order)
    and published.tie_order.all(member => published.races.any(race => race.candidates.has(member)))
}

fn papers_match_nominations(before: State, after: State) -> Bool {
  after.papers.all_changes(before.papers, (id, _, published) => {
    published is some(new_paper) and matches_nominations(after, id, new_paper)
  })
}

fn matches_nominations(db: State, id: Str, published: Paper) -> Bool {
  claim result
    == (db.elections.row(id) is some(election)
      and are_right_races(published.races, db, id, election))

  offices = db.elections.get(id)?.offices else return false
  if published.races.size != offices.size { return false }
  for position, office in offices {
    if not matches_office(db, id, published.races[position], office) { return false }
  }

  true
}

fn matches_office(db: State, id: Str, race: Race, office: Office) -> Bool {
  claim result == is_right_race(race, db, id, office)

  rows = db.nominations.all().under(id).to_list()
  prove every row in rows { row.0.0 == id }

  prove every member: Text {
    if db.nominations.row((id, member)) is not none {
      any row in rows { row.0.1 == member }
    }
  }

  race.office == office.title
    and race.seats == office.seats
    and has_no_repeats(race.candidates)
    and race.candidates.all(member => db.nominations.has((id, member)))
    and rows.all(((key, it)) => {
      race.candidates.has(key.1) == (it.offices.has(office.id) and not db.is_off_roll(id, key.1))
    })
}
