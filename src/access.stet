// Who may see and do what. Queries and mutations ask these functions, and don't test the user
// themselves.
import calls
import server/backend { Tx, User }
import server/private_rows { Private }
import ./meaning { saved_readings, saved_rows }
import ./roles { Role }
import ./state { Posted, Proposal, Reading, State }

pub fn check_inventor(tx: Tx) {
  if tx.role < Role.inventor.rank() {
    fail calls.forbidden("Only the language's inventor can do that.")
  }
}

// Everyone who is signed in may see every expression.
pub fn expression(db: State, id: Str) -> Posted {
  db.expressions.get(id) else fail calls.not_found("That expression has been removed.")
}

// Returns each reader's id and reading, or none if the user hasn't read this expression. No query
// or mutation has any other way to look inside a reading, as main.stet claims.
pub fn readings(db: State, user: User, expression_id: Str) -> List<(Text, Reading)>? {
  claim (result is not none) == (db.readings.row((expression_id, user.id)) is not none)
  claim if result is some(found) { found == saved_readings(db, expression_id) }
  claim before private_rows.read_as(owner) {
    owner == expression_id and db.readings.row((expression_id, user.id)) is not none
  }

  if not db.readings.has((expression_id, user.id)) { return none }
  pass = private_rows.read_as(expression_id)
  rows_of(db, expression_id).map(((key, saved)) => {
    reading = saved.read(pass) else panic("a reading's owner is its expression")
    (key.1, copy reading)
  })
}

fn rows_of(db: State, expression_id: Str) -> List<((Text, Text), Private<Reading>)> {
  claim identical(result, saved_rows(db, expression_id))

  rows = db.readings.all().under(expression_id).to_list()

  // Both lists have the same rows, and both are in the order of their keys.
  spec wanted = saved_rows(db, expression_id)
  prove every (key, saved) in rows {
    key.0 == expression_id and db.readings.row(key) == some(saved)
  }

  prove every (key, saved) in wanted {
    key.0 == expression_id and db.readings.row(key) == some(saved)
  }

  prove every i in 1..rows.size { rows[i - 1].0 < rows[i].0 }
  prove db.readings.entries().strictly_sorted((a, b) => a.0 < b.0)
  prove wanted.strictly_sorted((a, b) => a.0 < b.0)
  prove every row in wanted { rows.has(row) }
  proof same_members_sorted(rows, wanted, (a, b) => a.0 < b.0)
  rows
}

// Everyone who is signed in may see every table.
pub fn visible_proposal(db: State, id: Str) -> Proposal {
  db.proposals.get(id) else fail calls.not_found("That table has been withdrawn.")
}

pub type ProposalAction = revise | withdraw

// Returns why this person may not do that to the table, or none if they may. The standings ask this
// too, so the page offers only what the server would allow.
pub fn proposal_refusal(user_id: Str, rank: Int, saved: Proposal, action: ProposalAction) -> Str? {
  proposal_rules(
    action,
    is_author: saved.author_id == user_id,
    is_staff: rank >= Role.moderator.rank(),
  )
}

table proposal_rules(action: ProposalAction, is_author: Bool, is_staff: Bool) -> Str? {
  _         | true  | _     => none
  :revise   | false | _     => "Only its author can revise a table."
  :withdraw | false | true  => none
  :withdraw | false | false => "Only its author, a moderator or the inventor can withdraw a table."
}

pub fn proposal(db: State, tx: Tx, id: Str, action: ProposalAction) -> Proposal {
  saved = visible_proposal(db, id)
  if proposal_refusal(tx.user_id, tx.role, saved, action) is some(reason) {
    fail calls.forbidden(reason)
  }

  saved
}
