// Elections for the seats that another left vacant. Once it's called, one runs as any other does.
import server/backend { Now, Staff, Tx, User }
import ./access
import ./committees
import ./elections { Stage }
import ./results { Winner }
import ./roles { Role }
import ./state { Election, State }
import ./specs/access_spec { may_see }
import ./specs/by_election_spec { are_the_vacancies, is_by_election_of, may_have_by_election }
import ./specs/result_spec { are_the_by_elected }

pub data Link { key id: Text, title: Text, stage: Stage }

// Only a by-election has a `first`, and only another election has `called`, with the oldest first.
pub data Related { first: Link?, called: List<Link>, winners: List<Winner>, may_call: Bool }

export query related(user: User, db: State, now: Now, id: Text) -> Related {
  claim succeeds == may_see(db, user, id)
  claim if succeeds {
    result.first?.id == db.elections.row(id)?.by_election_of
      and every other: Text {
        result.called.any(link => link.id == other) == is_by_election_of(db, other, id)
      }
      and result.may_call
        == (user.role >= Role.officer.rank() and may_have_by_election(db, id, now))
      and are_the_by_elected(result.winners, db, id, now)
  }

  election = access.election(db, user, id)
  Related {
    first: election.by_election_of.map(first => link_to(db, first, now)),
    called: committees.by_elections_of(db, id).map(called => link_to(db, called, now)),
    winners: results.by_elected(db, id, now),
    may_call: access.may_call_by_election(db, user, id, now),
  }
}

fn link_to(db: State, id: Str, now: Moment) -> Link {
  title = db.elections.read(id, it => it.title) else panic("a counted election is never deleted")
  Link { id, title, stage: elections.stage_of(db, id, now) }
}

// Returns the by-election's id.
export mutation call(officer: Staff, edit db: State, edit tx: Tx, id: Text) -> Text {
  claim succeeds == may_have_by_election(old db, id, old tx.now)
  claim if succeeds {
    ((old db).elections.row(id), db.elections.row(result)) is (some(was), some(made))
      and made.by_election_of == id
      and are_the_vacancies(made.offices, old db, id, was)
  }

  first = access.election_to_fill(db, officer, id, tx.now)
  called = tx.new_id()
  db.elections.insert(called, Election {
    title: "By-election: {first.title}".first_chars(80),
    note: "",
    offices: committees.vacancies(db, id, first),
    by_election_of: id,
  })

  called
}
