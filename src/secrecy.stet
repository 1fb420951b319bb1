// Proves that no reply or refusal depends on what's on a ballot. Nothing calls this code. The
// claims in main.stet aren't enough for that, since `cast` could test a guess at a sealed ballot
// with `==`, and a mutation could look at a count and then fail, so that it isn't saved.
import calls { Seen }
import server/backend { Staff, Tx, User }
import server/private_rows { Private }
import ./ballots { Receipt }
import ./closing
import ./elections { Listing }
import ./paper { Ballot }
import ./results { Results }
import ./seats
import ./state { Envelope, State }
import ./voting { Poll }

// Every export that reads `db.ballots`. Add a case for each new one.
pub type Call =
  | list
  | poll(id: Text)
  | results(id: Text)
  | cast(id: Text, seen: Seen<Receipt>, ballot: Ballot)
  | close(id: Text)
  | decline(id: Text, race: Size)

type Reply = done | listings(List<Listing>) | poll(Poll?) | results(Results?)
type Ending<E> = replied(Reply) | refused(E)

// This covers anyone who calls, even that ballot's own voter.
pub fn a_ballot_changes_no_reply(
  user: User,
  officer: Staff,
  edit db: State,
  tx: Tx,
  call: Call,
  key: (Text, Text),
  other_ballot: Private<Ballot>,
) -> ProofOnly<Bool> fails nothing {
  claim result

  envelope = db.ballots.get(key) else return proof_only(true)
  before = ending(() => reply_to(user, officer, copy db, copy tx, call))
  db.ballots.put(key, Envelope { ..envelope, ballot: other_ballot })
  after = ending(() => reply_to(user, officer, copy db, copy tx, call))
  proof_only(identical(before, after))
}

fn ending<E>(make_call: fn() -> Reply fails E) -> Ending<E> {
  :replied(make_call() catch refusal { return :refused(refusal) })
}

// Each mutation gets its own copy of the data.
fn reply_to(user: User, officer: Staff, take db: State, take tx: Tx, call: Call) -> Reply {
  match call {
    :list => return :listings(elections.list(user, db, tx.now))
    :poll(id) => return :poll(voting.poll(user, db, id))
    :results(id) => return :results(results.get(user, db, tx.now, id))
    // allow(lost-edit): only the replies are compared.
    :cast(id, seen, ballot) => ballots.cast(user, edit db, edit tx, id, seen, ballot)
    :close(id) => closing.close_now(officer, edit db, edit tx, id)
    :decline(id, race) => seats.decline(user, edit db, edit tx, id, race)
  }

  :done
}
