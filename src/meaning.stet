// What the saved rows mean, in the brief's own terms. The queries' claims are stated with these.
// None of this is built, and it shares no code with the queries but `bracket`, which has its own
// proof.
import server/private_rows { Private }
import ../share/grouping { Grouping }
import ../share/precedence { Level, bracket }
import ./state { Reading, State }

pub spec fn has_read(db: State, user_id: Str, expression_id: Str) -> Bool {
  db.readings.row((expression_id, user_id)) is not none
}

pub spec fn saved_rows(db: State, expression_id: Str) -> [((Text, Text), Private<Reading>)] {
  db.readings.entries().filter(((key, _)) => key.0 == expression_id)
}

// Every saved reading of an expression, with its reader's id.
pub spec fn saved_readings(db: State, expression_id: Str) -> [(Text, Reading)] {
  saved_rows(db, expression_id).map(((key, saved)) => (key.1, reading_in(saved)))
}

// A row always opens for its own owner.
pub spec fn reading_in(saved: Private<Reading>) -> Reading {
  saved.read(private_rows.read_as(saved.owner)) else Reading { grouping: :value }
}

pub spec fn own_reading(db: State, user_id: Str, expression_id: Str) -> Grouping? {
  saved = db.readings.row((expression_id, user_id)) else return none
  reading_in(saved).grouping
}

// The readings that the user may see, which is all of them or none.
spec fn open_readings(db: State, user_id: Str, expression_id: Str) -> [Reading] {
  if not has_read(db, user_id, expression_id) { return [] }
  saved_readings(db, expression_id).map(((_, reading)) => reading)
}

pub spec fn open_groupings(db: State, user_id: Str, expression_id: Str) -> [Grouping] {
  open_readings(db, user_id, expression_id).map(reading => reading.grouping)
}

// How many saved readings differ from the table, in all the expressions that the user has read.
pub spec fn true_score(db: State, user_id: Str, levels: [Level]) -> Int {
  db.expressions.entries().sum(((id, posted)) => {
    given = bracket(levels, posted.expression.operators)
    open_groupings(db, user_id, id).count(grouping => grouping != given)
  })
}

// How many readings that score is out of.
pub spec fn true_total(db: State, user_id: Str) -> Int {
  db.expressions.entries().sum(((id, _)) => open_groupings(db, user_id, id).size)
}

// Whether a reading was given after a table whose `saved_after` is this.
pub spec fn is_later(reading: Reading, saved_after: Int) -> Bool { reading.number > saved_after }

// The same score and total, for just the later readings or just the others.
pub spec fn true_part(db: State, user_id: Str, levels: [Level], saved_after: Int, later: Bool)
    -> (Int, Int) {
  score = db.expressions.entries().sum(((id, posted)) => {
    given = bracket(levels, posted.expression.operators)
    open_readings(db, user_id, id).count(it => is_later(it, saved_after) == later and it.grouping != given)
  })

  total = db.expressions.entries().sum(((id, _)) => {
    open_readings(db, user_id, id).count(it => is_later(it, saved_after) == later)
  })

  (score, total)
}
