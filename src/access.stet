// Who may see and do what. An export that takes `Staff` is for officers. Every other gets its rows
// from here, and doesn't test the user itself.
import calls
import server/backend { User }
import ./roles { Role }
import ./state { Election, State }

// Anyone can create an account, so an account alone mustn't be worth a vote.
fn check_admitted(user: User) {
  if user.role < Role.member.rank() {
    fail calls.forbidden("A returning officer has to admit you first.").with_code("waiting")
  }
}

// Gives every election with its id, newest first.
pub fn elections(db: State, user: User) -> List<(Text, Election)> {
  check_admitted(user)
  db.elections.all().reversed().to_list()
}
