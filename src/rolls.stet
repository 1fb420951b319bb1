// Who may vote in an election, which is fixed when its voting opens.
import server/backend { User }
import server/members { Member }
import ../share/name_order
import ./access
import ./account
import ./nominations { Candidate }
import ./paper { LeftOff }
import ./state { Roll, State, Voter }
import ./specs/access_spec { may_see }
import ./specs/roll_spec { are_right_voters, has_right_left_off }

// Gives none until voting has opened, and for an election that an older release opened.
export query names(user: User, db: State, id: Text) -> List<Text>? {
  claim succeeds == may_see(db, user, id)
  claim if succeeds { result == db.rolls.row(id)?.voters.map(voter => voter.name) }

  _ = access.election(db, user, id)
  db.rolls.get(id)?.voters.map(voter => voter.name)
}

pub fn draw_up(db: State, accounts: [Member], nominated: [Candidate]) -> Roll {
  claim are_right_voters(result.voters, accounts)
  claim has_right_left_off(result, nominated, accounts)

  roll = Roll { voters: voters_among(db, accounts) }
  left_off = nominated.filter(it => not roll.has(it.id)).map(candidate => {
    is_disabled = accounts.any(it => it.id == candidate.id and it.disabled)
    LeftOff {
      id: candidate.id,
      name: candidate.name.value.shown,
      reason: if is_disabled { :disabled } else { :waiting },
    }
  })

  Roll { ..roll, left_off }
}

// Gives them in order of name.
fn voters_among(db: State, accounts: [Member]) -> List<Voter> {
  claim are_right_voters(result, accounts)

  accounts.filter(access.is_in_good_standing)
    .map(it => Voter { id: it.id, name: account.name_of(db, it.id) })
    .sorted_by(voter => name_order.sort_key(voter.name))
}
