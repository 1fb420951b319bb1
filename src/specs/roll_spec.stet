// What it means for a roll to be right.
import server/members { Member }
import ../nominations { Candidate }
import ../roles { Role }
import ../state { Roll, Voter }

// It has everyone who is admitted and not disabled, even if they haven't used their invitation, and
// nobody else.
pub spec fn are_right_voters(voters: [Voter], accounts: [Member]) -> Bool {
  admitted = accounts.filter(it => it.role >= Role.member.rank() and not it.disabled)
  is_permutation(voters.map(voter => voter.id), admitted.map(it => it.id))
}

// It lists just those who are standing and aren't on it, each with the true reason.
pub spec fn has_right_left_off(roll: Roll, nominated: [Candidate], accounts: [Member]) -> Bool {
  roll.left_off.map(it => (it.id, it.name))
      == nominated.filter(it => not roll.has(it.id)).map(it => (it.id, it.name.value.shown))
    and every person in roll.left_off {
      (person.reason is :disabled) == any it in accounts { it.id == person.id and it.disabled }
    }
}
