// Who may vote in an election, which is fixed when its voting opens.
import unicode
import server/backend { User }
import server/members { Member }
import ./access
import ./account
import ./roles { Role }
import ./state { State, Voter }

// Gives none until voting has opened, and for an election that an older release opened.
export query names(user: User, db: State, id: Text) -> List<Text>? {
  claim succeeds == access.may_see(db, user, id)
  claim if succeeds { result == db.rolls.row(id)?.voters.map(voter => voter.name) }

  _ = access.election(db, user, id)
  db.rolls.get(id)?.voters.map(voter => voter.name)
}

// It has everyone who is admitted and not disabled, even if they haven't used their invitation, and
// nobody else.
pub spec fn are_right_voters(voters: [Voter], accounts: [Member]) -> Bool {
  every member: Text {
    (any voter in voters { voter.id == member }) == any it in accounts {
      it.id == member and it.role >= Role.member.rank() and not it.disabled
    }
  }
}

// Gives them in order of name.
pub fn voters_among(db: State, accounts: [Member]) -> List<Voter> {
  claim are_right_voters(result, accounts)

  accounts.filter(access.is_in_good_standing)
    .map(it => Voter { id: it.id, name: account.name_of(db, it.id) })
    .sorted_by(voter => unicode.name_key(voter.name))
}
