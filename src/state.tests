// These tests break each rule on purpose. The mutations never do, so nothing else would notice if a
// rule were weakened or removed.

import ../share/precedence { levels_from }
import ./scenes/steps { leftward, rightward }

// Ann has read `a + b * c`, and nobody has read `a * b * c`. She then proposed one table.
fn sample_state() -> State {
  var sample = State {}
  for position, symbol in ["+", "*", "^"] {
    sample.operators.insert(symbol, Operator { meaning: "arithmetic", position })
  }

  sample.expressions.insert("sum", written("+", "*"))
  sample.expressions.insert("product", written("*", "*"))
  force_reading(edit sample, "sum", "ann", leftward)
  sample.proposals.insert("flat", table_by("ann", "left + * ^"))
  sample
}

fn table_by(author_id: Str, table_text: Str, saved_after: Size? = 1) -> Proposal {
  Proposal { author_id, title: "A table", reason: "", levels: levels_from(table_text), saved_after }
}

fn force_reading(edit db: State, id: Str, reader_id: Str, grouping: Grouping) {
  db.readings.put((id, reader_id), Private(id, Reading { grouping }))
}

fn written(first: Str, second: Str) -> Posted {
  expression = Expression { values: ["a", "b", "c"], operators: [first, second] }
  Posted { expression, at: Moment.epoch() }
}

// Returns whether the rules let this person make this edit to the sample.
fn is_allowed(
  user_id: Str,
  role: Role = :contributor,
  before: State = sample_state(),
  make_edit: fn(edit State),
) -> Bool {
  var after = copy before, tx = saved_state.fake_tx(user_id, Moment.epoch(), role.rank())
  make_edit(edit after)
  saved_state.run_rules(before, after, edit tx)
  tx.broken_rule is none
}

test "only staff can set someone else's name" {
  expect is_allowed("ann", db => db.names.put("ann", "Ann"))
  expect not is_allowed("bo", db => db.names.put("ann", "Ann"))
  expect is_allowed("bo", :moderator, db => db.names.put("ann", "Ann"))
}

test "only the inventor changes the language" {
  role = each(Role.all)
  expect is_allowed("ann", role, db => db.language.name = "Tern") == (role is :inventor)
  operator = Operator { meaning: "something new", position: 9 }
  expect is_allowed("ann", role, db => db.operators.put(each("+", "-"), operator))
    == (role is :inventor)
  expect is_allowed("ann", role, db => db.operators.remove("^")) == (role is :inventor)
  expect is_allowed("ann", role, db => db.expressions.put("new", written("+", "+")))
    == (role is :inventor)
  expect is_allowed("ann", role, db => db.expressions.remove("product")) == (role is :inventor)
}

test "an expression never changes" {
  expect not is_allowed("ann", :inventor, db => db.expressions.put("sum", written("*", "+")))
}

test "an expression's operators are listed" {
  expect not is_allowed("ann", :inventor, db => db.expressions.put("new", written("+", "/")))
  expect not is_allowed("ann", :inventor, db => db.operators.remove(each("+", "*")))
}

test "a reading is final" {
  role = each(Role.all)
  expect not is_allowed("ann", role, db => force_reading(edit db, "sum", "ann", rightward))
  expect not is_allowed("ann", role, db => db.readings.remove(("sum", "ann")))
}

test "nobody gives a reading in someone else's name" {
  expect is_allowed("bo", db => force_reading(edit db, "sum", "bo", rightward))
  expect not is_allowed("cy", each(Role.all), db => force_reading(edit db, "sum", "bo", rightward))
}

test "a reading brackets the whole of its expression" {
  expect not is_allowed("bo", db => force_reading(edit db, "sum", "bo", :pair(:value, :value)))
  expect not is_allowed("bo", db => force_reading(edit db, "missing", "bo", leftward))

  misfiled = Private("product", Reading { grouping: leftward })
  expect not is_allowed("bo", db => db.readings.put(("sum", "bo"), misfiled))
}

test "an expression stays once it's read" {
  expect not is_allowed("ann", :inventor, db => db.expressions.remove("sum"))
}

test "only its author writes a table, though staff may withdraw it" {
  role = each(Role.all)
  (anns, bos) = (table_by("ann", "right + * ^"), table_by("bo", "right + * ^"))
  expect is_allowed("ann", role, db => db.proposals.put(each("flat", "new"), anns))
  expect not is_allowed("bo", role, db => db.proposals.put(each("flat", "new"), anns))
  expect not is_allowed(each("ann", "bo"), role, db => db.proposals.put("flat", bos))
  expect is_allowed("ann", role, db => db.proposals.remove("flat"))
  expect is_allowed("bo", role, db => db.proposals.remove("flat")) == (role is not :contributor)
}

test "a table is saved with just the listed operators" {
  stale = table_by("ann", each("left + *", "left + * ^ /"))
  expect not is_allowed("ann", db => db.proposals.put(each("flat", "new"), stale))
}

test "a table is saved afresh just when it's new or brackets differently" {
  choices: List<Size?> = [none, 0, 1, 2]
  (was, now) = (each(choices[..3]), each(choices))
  var before = sample_state()
  before.proposals.put("flat", table_by("ann", "left + * ^", was))
  (alike, unlike) = (table_by("ann", "left ^ * +", now), table_by("ann", "right + * ^", now))
  expect is_allowed("ann", before: before, db => db.proposals.put("flat", alike)) == (now == was)
  expect is_allowed("ann", before: before, db => db.proposals.put("flat", unlike)) == (now == 1)
  expect is_allowed("ann", before: before, db => db.proposals.put("new", alike)) == (now == 1)
}

test "a reading's number is within the count" {
  number = each(2, 3)
  reading = Private("sum", Reading { grouping: leftward, number })
  expect is_allowed("bo", db => db.readings.put(("sum", "bo"), reading)) == (number == 2)
}

test "a table isn't saved after readings that are yet to come" {
  expect not is_allowed("ann", db => db.proposals.put("new", table_by("ann", "left + * ^", 2)))
}
