// Who may see and do what. Queries and mutations ask these functions, and don't test the user
// themselves.
import calls
import server/backend { Tx, User }
import server/private_rows
import ../share/grouping { Grouping }
import ./roles { Role }
import ./state { Posted, State }

pub fn check_inventor(tx: Tx) {
  if tx.role < Role.inventor.rank() {
    fail calls.forbidden("Only the language's inventor can do that.")
  }
}

// Everyone who is signed in may see every expression.
pub fn expression(db: State, id: Str) -> Posted {
  db.expressions.get(id) else fail calls.not_found("That expression has been removed.")
}

// Returns each reader's id and grouping, or none if the user hasn't read this expression. No query
// or mutation has any other way to look inside a reading, as main.stet claims.
pub fn readings(db: State, user: User, expression_id: Str) -> List<(Text, Grouping)>? {
  claim (result is not none) == (db.readings.row((expression_id, user.id)) is not none)
  claim before private_rows.read_as(owner) {
    owner == expression_id and db.readings.row((expression_id, user.id)) is not none
  }

  if not db.readings.has((expression_id, user.id)) { return none }
  pass = private_rows.read_as(expression_id)
  db.readings.all().under(expression_id).to_list().map(((key, saved)) => {
    reading = saved.read(pass) else panic("a reading's owner is its expression")
    (key.1, reading.grouping)
  })
}
