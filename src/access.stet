// Who may see and do what. Queries and mutations ask these functions, and don't test the user
// themselves.
import calls
import server/backend { Tx }
import ./roles { Role }

pub fn check_inventor(tx: Tx) {
  if tx.role < Role.inventor.rank() {
    fail calls.forbidden("Only the language's inventor can do that.")
  }
}
