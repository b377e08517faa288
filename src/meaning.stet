// What the saved rows mean, in the brief's own terms. The queries' claims are stated with these.
// None of this is built, and it shares no code with the queries but `bracket`, which has its own
// proof.
import server/private_rows { Private }
import ../share/grouping { Grouping }
import ../share/precedence { Level, bracket }
import ./state { Reading, State }

pub spec fn has_read(db: State, user_id: Str, expression_id: Str) -> Bool {
  db.readings.row((expression_id, user_id)) is not none
}

pub spec fn saved_rows(db: State, expression_id: Str) -> [((Text, Text), Private<Reading>)] {
  db.readings.entries().filter(((key, _)) => key.0 == expression_id)
}

// Every saved reading of an expression, with its reader's id.
pub spec fn saved_readings(db: State, expression_id: Str) -> [(Text, Reading)] {
  saved_rows(db, expression_id).map(((key, saved)) => (key.1, reading_in(saved)))
}

// A row always opens for its own owner.
pub spec fn reading_in(saved: Private<Reading>) -> Reading {
  saved.read(private_rows.read_as(saved.owner)) else Reading { grouping: :value }
}

pub spec fn own_reading(db: State, user_id: Str, expression_id: Str) -> Grouping? {
  saved = db.readings.row((expression_id, user_id)) else return none
  reading_in(saved).grouping
}

// The readings that the user may see, which is all of them or none.
pub spec fn open_readings(db: State, user_id: Str, expression_id: Str) -> [Reading] {
  if not has_read(db, user_id, expression_id) { return [] }
  saved_readings(db, expression_id).map(((_, reading)) => reading)
}

pub spec fn open_groupings(db: State, user_id: Str, expression_id: Str) -> [Grouping] {
  open_readings(db, user_id, expression_id).map(reading => reading.grouping)
}

// How many saved readings differ from the table, in all the expressions that the user has read.
pub spec fn true_score(db: State, user_id: Str, levels: [Level]) -> Int {
  db.expressions.entries().sum(((id, posted)) => {
    given = bracket(levels, posted.expression.operators)
    open_groupings(db, user_id, id).count(grouping => grouping != given)
  })
}

// How many readings that score is out of.
pub spec fn true_total(db: State, user_id: Str) -> Int {
  db.expressions.entries().sum(((id, _)) => open_groupings(db, user_id, id).size)
}

// Whether a reading was given after a table was saved. The claims on `give`, `propose` and `revise`
// show that this agrees with the order that they were called in.
pub spec fn is_later(reading: Reading, saved_after: Int) -> Bool { reading.number > saved_after }

// Of the readings that the user may see, how many are later, or else how many aren't.
pub spec fn total_in(db: State, user_id: Str, id: Str, saved_after: Int, later: Bool) -> Int {
  open_readings(db, user_id, id).count(it => is_later(it, saved_after) == later)
}

// How many of those differ from `given`.
pub spec fn score_in(
  db: State,
  user_id: Str,
  id: Str,
  given: Grouping,
  saved_after: Int,
  later: Bool,
) -> Int {
  open_readings(db, user_id, id)
    .count(it => is_later(it, saved_after) == later and it.grouping != given)
}

// The part of the true score that comes from just the later readings, or just the others.
pub spec fn part_score(
  db: State,
  user_id: Str,
  levels: [Level],
  saved_after: Int,
  later: Bool,
) -> Int {
  db.expressions.entries().sum(((id, posted)) => {
    score_in(db, user_id, id, bracket(levels, posted.expression.operators), saved_after, later)
  })
}

// How many readings that part is out of.
pub spec fn part_total(db: State, user_id: Str, saved_after: Int, later: Bool) -> Int {
  db.expressions.entries().sum(((id, _)) => total_in(db, user_id, id, saved_after, later))
}

// Every reading that a score counts is in just one of its two parts.
pub proof fn parts_add_up(db: State, user_id: Str, levels: [Level], saved_after: Int) {
  claim part_score(db, user_id, levels, saved_after, later: false)
      + part_score(db, user_id, levels, saved_after, later: true)
    == true_score(db, user_id, levels)
  claim part_total(db, user_id, saved_after, later: false)
      + part_total(db, user_id, saved_after, later: true)
    == true_total(db, user_id)
}
