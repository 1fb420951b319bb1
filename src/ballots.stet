// Casting a ballot. Nothing gives one back, even to its voter.
import calls { Seen }
import server/backend { Tx, User }
import server/private_rows { Private }
import ./access
import ./paper { Ballot }
import ./state { Envelope, State }
import ./specs/access_spec { is_admitted }
import ./specs/saved_count_spec
import ./specs/stage_spec

// `seen` is the receipt that the page has. It keeps a ballot that was held up on its
// way from replacing a newer one.
export mutation cast(
  user: User,
  edit db: State,
  edit tx: Tx,
  id: Text,
  seen: Seen<Receipt>,
  ballot: Ballot,
) {
  claim succeeds
    == (is_admitted(user)
      and stage_spec.is_voting(old db, id, tx.now)
      and not (old db).is_off_roll(id, tx.user_id)
      and seen.value.cast_at == (old db).ballots.row((id, tx.user_id))?.cast_at
      and (old db).papers.row(id) is some(on_show)
      and on_show.allows(ballot))

  // What's saved is the ballot that they sent, sealed, and no copy of it goes anywhere else.
  claim if succeeds {
    db.ballots.row((id, tx.user_id))
        == Envelope { cast_at: tx.now, ballot: Private(tx.user_id, ballot) }
      and db.ballots.differs_only_at((old db).ballots, (id, tx.user_id))
      and identical(db, State { ..old db, ballots: db.ballots })
  }

  // The count finds that ballot in the envelope.
  claim if succeeds {
    db.ballots.row((id, tx.user_id)) is some(saved) and saved_count_spec.inside(saved) == ballot
  }

  // No saved count is put wrong, since this election has none and the others' ballots stay.
  claim every counted: Text {
    if saved_count_spec.are_right(old db, counted) { saved_count_spec.are_right(db, counted) }
  }

  published = access.paper_to_vote_on(db, user, id, tx.user_id, tx.now)
  seen.check_unchanged(
    receipt(db, id, tx.user_id),
    message: "You've voted from another screen since this one was opened. Cast this ballot again to replace that one.",
  )
  if not published.allows(ballot) {
    fail calls.invalid(
      "Rank only the people who are standing for each office, and each of them once."
    )
  }

  db.ballots.put((id, tx.user_id), Envelope {
    cast_at: tx.now,
    ballot: Private(tx.user_id, ballot),
  })

  prove every other: Text {
    other == id
      or identical(
        saved_count_spec.ballots_cast(db, other),
        saved_count_spec.ballots_cast(old db, other),
      )
  }
}

// All that a member is told about their own ballot.
pub data Receipt { cast_at: Moment? }

pub fn receipt(db: State, id: Str, voter: Str) -> Receipt {
  Receipt { cast_at: db.ballots.get((id, voter))?.cast_at }
}
