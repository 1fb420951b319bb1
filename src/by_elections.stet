// Elections for the seats that another left vacant. Once it's called, one runs as any other does.
import format { Flat }
import server/backend { Now, Staff, Tx, User }
import ../share/names { Name }
import ./access
import ./committees
import ./nominations
import ./results { Answer }
import ./roles { Role }
import ./stages { Stage }
import ./state { Election, State }
import ./specs/access_spec { may_see }
import ./specs/by_election_spec {
  are_the_by_elected, are_the_vacancies, is_by_election_of, lists_each_winner, may_have_by_election,
  shows_winner,
}
import ./specs/stage_spec

pub data Link { key id: Text, title: Text, stage: Stage }

// Someone who won a by-election. Their name is as its paper gave it, and `office` is an id.
pub data Winner { id: Text, name: Flat<Name>, office: Text, answer: Answer }

// Only a by-election has a `first`, and only another election has `called`, with the oldest first.
pub data Related { first: Link?, called: List<Link>, winners: List<Winner>, may_call: Bool }

export query related(user: User, db: State, now: Now, id: Text) -> Related {
  claim succeeds == may_see(db, user, id)
  claim if succeeds {
    result.first?.id == db.elections.row(id)?.by_election_of
      and every other: Text {
        result.called.any(link => link.id == other) == is_by_election_of(db, other, id)
      }
      and result.may_call
        == (user.role >= Role.officer.rank() and may_have_by_election(db, id, now))
      and are_the_by_elected(result.winners, db, id, now)
  }

  election = access.election(db, user, id)
  Related {
    first: election.by_election_of.map(first => link_to(db, first, now)),
    called: committees.by_elections_of(db, id).map(called => link_to(db, called, now)),
    winners: by_elected(db, id, now),
    may_call: access.may_call_by_election(db, user, id, now),
  }
}

fn link_to(db: State, id: Str, now: Moment) -> Link {
  title = db.elections.read(id, it => it.title) else panic("a counted election is never deleted")
  Link { id, title, stage: stages.stage_of(db, id, now) }
}

// Gives those whom an election's by-elections have added to its committee.
fn by_elected(db: State, first: Str, now: Moment) -> List<Winner> {
  claim are_the_by_elected(result, db, first, now)

  finished = committees.by_elections_of(db, first).filter(id => stages.is_final(db, id, now))
  var winners = List<Winner>()
  for done, id in finished {
    invariant every i in 0..done { lists_each_winner(winners, db, finished[i]) }
    invariant every winner in winners {
      any it in finished { shows_winner(winner, db, it) }
    }

    winners.extend(winners_of(db, id, now))
  }

  winners
}

// They're in order of id, which doesn't tell the order in which their seats were won.
fn winners_of(db: State, id: Str, now: Moment) -> List<Winner> {
  proved require stage_spec.is_final(db, id, now)
  claim every winner in result { shows_winner(winner, db, id) }
  claim lists_each_winner(result, db, id)
  claim every i in 1..result.size { result[i - 1].id <= result[i].id }

  election = db.elections.get(id) else panic("a counted election is never deleted")
  decided = db.outcomes.get(id) else panic("it has been counted")
  names = Map.of(nominations.candidates(db, id, election), it => (it.id, it.name))
  decided.latest.seats().sorted_by(seat => seat.member).map(seat => Winner {
    id: seat.member,
    name: names.get(seat.member) else panic("a winner stood"),
    office: election.offices[seat.race].id,
    answer: results.answer_for(decided, seat, now),
  })
}

// Returns the by-election's id.
export mutation call(officer: Staff, edit db: State, edit tx: Tx, id: Text) -> Text {
  claim succeeds == may_have_by_election(old db, id, old tx.now)
  claim if succeeds {
    ((old db).elections.row(id), db.elections.row(result)) is (some(was), some(made))
      and made.by_election_of == id
      and are_the_vacancies(made.offices, old db, id, was)
  }

  first = access.election_to_fill(db, officer, id, tx.now)
  called = tx.new_id()
  db.elections.insert(called, Election {
    title: "By-election: {first.title}".first_chars(80),
    note: "",
    offices: committees.vacancies(db, id, first),
    by_election_of: id,
  })

  called
}
