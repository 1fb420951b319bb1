// Who may read an election, for the claims that say just when a request gets through.
import server/backend { User }
import ../roles { Role }
import ../state { State }

pub spec fn is_admitted(user: User) -> Bool { user.role >= Role.member.rank() }

pub spec fn may_see(db: State, user: User, id: Str) -> Bool {
  is_admitted(user) and db.elections.row(id) is not none
}
