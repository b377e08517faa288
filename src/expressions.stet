// The expressions that the inventor posts for everyone to read.
import calls
import server/backend { Tx, User }
import ../share/expression { Expression }
import ../share/poll { Poll, is_tally_of, tallied_score, tallied_total, tally }
import ../share/precedence { Level }
import ../share/symbols { is_same_text }
import ./access
import ./meaning { open_groupings, own_reading, true_score, true_total }
import ./state { Posted, State }

const max_expressions = 300
const max_typed_bytes = 1_000

// Gives the oldest first.
export query list(user: User, db: State) -> List<Poll> {
  claim succeeds and are_the_polls(result, db, user.id)

  polls(db, user)
}

// There's one poll for each expression, and any table's score on them is its true one.
pub spec fn are_the_polls(found: [Poll], db: State, user_id: Str) -> Bool {
  found.map(poll => (poll.id, poll.expression))
      == db.expressions.entries().map(((id, posted)) => (id, posted.expression))
    and found.all(poll => has_true_counts(poll, db, user_id))
    and tallied_total(found) == true_total(db, user_id)
    and every levels: List<Level> {
      tallied_score(levels, found) == true_score(db, user_id, levels)
    }
}

// The last line says that even the tallies' order comes from the open groupings alone, which
// secrecy.stet needs.
spec fn has_true_counts(poll: Poll, db: State, user_id: Str) -> Bool {
  groupings = open_groupings(db, user_id, poll.id)
  poll.reader_count == db.readings.count_in(:under(poll.id))
    and poll.mine == own_reading(db, user_id, poll.id)
    and is_tally_of(poll.tallies, groupings)
    and groupings.size <= Size.max_items()
    and poll.tallies == tally(groupings)
}

pub fn polls(db: State, user: User) -> List<Poll> {
  claim are_the_polls(result, db, user.id)

  rows = db.expressions.all().to_list()
  found = rows.map(((id, posted)) => poll_of(db, user, id, posted.expression))
  prove found.all(poll => has_true_counts(poll, db, user.id))
  found
}

fn poll_of(db: State, user: User, id: Str, posted: Expression) -> Poll {
  claim result.id == id and result.expression == posted
  claim has_true_counts(result, db, user.id)

  readings = access.readings(db, user, id) else []
  Poll {
    id,
    expression: posted,
    reader_count: db.readings.count_under(id),
    mine: readings.first_where(((reader_id, _)) => reader_id == user.id)?.1.grouping,
    tallies: tally(readings.map(((_, reading)) => reading.grouping)),
  }
}

export mutation post(edit db: State, edit tx: Tx, text: Text) -> Text {
  access.check_inventor(tx)
  if text.size > max_typed_bytes { fail calls.invalid("That's too long.", field: "text") }
  parsed = expression.parse(text, db.operators.all().keys()) catch mistake {
    fail calls.invalid(mistake.message, field: "text")
  }

  // The index of texts goes by their bytes, since older data may have one in two encodings.
  if db.expressions.all().values().any(it => is_same_text(it.expression.text(), parsed.text())) {
    fail calls.invalid("That expression has already been posted.", field: "text")
  }

  if db.expressions.size() >= max_expressions {
    fail calls.invalid("A language can have up to {max_expressions} expressions.")
  }

  id = tx.new_id()
  db.expressions.insert(id, Posted { expression: parsed, at: tx.now })
  id
}

// An expression never changes, so its id says all that the inventor saw.
export mutation remove(edit db: State, edit tx: Tx, id: Text) {
  access.check_inventor(tx)
  if db.readings.count_under(id) > 0 {
    fail calls.invalid("Someone has read that expression, so it has to stay.")
  }

  db.expressions.remove(id)
}
