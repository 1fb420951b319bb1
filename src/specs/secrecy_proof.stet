// Proves that no reply or refusal depends on what's on a ballot. Nothing calls this code. The
// claims in main.stet aren't enough for that, since `cast` could test a guess at a sealed ballot
// with `==`, and a mutation could look at a count and then fail, so that it isn't saved.
import calls { Edit, Seen }
import server/backend { Staff, Tx, User }
import server/private_rows { Private }
import ../ballots { Receipt }
import ../closing { Deadline }
import ../elections { Listing }
import ../paper { Ballot }
import ../results { Results }
import ../seats
import ../state { Envelope, State }
import ../voting { Poll }

// The queries that read `db.ballots`, and every export in ballots, closing and seats.
// secrecy_proof.tests fails until a new one in those files has a row. Have `reply_to` give all that
// it returns.
pub table Export | route: Str {
  list           | "elections/list"
  poll           | "voting/poll"
  results        | "results/get"
  cast           | "ballots/cast"
  close_now      | "closing/close_now"
  set_deadline   | "closing/set_deadline"
  accept         | "seats/accept"
  decline        | "seats/decline"
}

// Each export uses the arguments that it needs.
pub data Call {
  to: Export,
  id: Text,
  seen: Seen<Receipt>,
  ballot: Ballot,
  change: Edit<Deadline>,
  race: Size,
}

type Reply = done | listings(List<Listing>) | poll(Poll?) | results(Results?) | deadline(Deadline)
type Ending<E> = replied(Reply) | refused(E)

// This covers anyone who calls, even that ballot's own voter.
pub fn a_ballot_changes_no_reply(
  user: User,
  officer: Staff,
  edit db: State,
  tx: Tx,
  call: Call,
  key: (Text, Text),
  other_ballot: Private<Ballot>,
) -> ProofOnly<Bool> fails nothing {
  claim result

  envelope = db.ballots.get(key) else return proof_only(true)
  before = ending(() => reply_to(user, officer, copy db, copy tx, call))
  db.ballots.put(key, Envelope { ..envelope, ballot: other_ballot })
  after = ending(() => reply_to(user, officer, copy db, copy tx, call))
  proof_only(identical(before, after))
}

fn ending<E>(make_call: fn() -> Reply fails E) -> Ending<E> {
  :replied(make_call() catch refusal { return :refused(refusal) })
}

// Each mutation gets its own copy of the data.
fn reply_to(user: User, officer: Staff, take db: State, take tx: Tx, call: Call) -> Reply {
  Call { to, id, seen, ballot, change, race } = call
  match to {
    :list => return :listings(elections.list(user, db, tx.now))
    :poll => return :poll(voting.poll(user, db, id))
    :results => return :results(results.get(user, db, tx.now, id))
    // allow(lost-edit): only the replies are compared.
    :cast => ballots.cast(user, edit db, edit tx, id, seen, ballot)
    :close_now => closing.close_now(officer, edit db, edit tx, id)
    :set_deadline => return :deadline(closing.set_deadline(officer, edit db, edit tx, id, change))
    :accept => seats.accept(user, edit db, edit tx, id, race)
    :decline => seats.decline(user, edit db, edit tx, id, race)
  }

  :done
}
