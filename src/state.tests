// These tests break each rule on purpose. The mutations never do, so nothing else would notice if a
// rule were weakened or removed.

fn sample_state() -> State {
  var sample = State {}
  for position, symbol in ["+", "*", "^"] {
    sample.operators.insert(symbol, Operator { meaning: "arithmetic", position })
  }

  sample.expressions.insert("sum", written("+", "*"))
  sample
}

fn written(first: Str, second: Str) -> Posted {
  expression = Expression { values: ["a", "b", "c"], operators: [first, second] }
  Posted { expression, at: Moment.epoch() }
}

// Returns whether the rules let this person make this edit to the sample.
fn is_allowed(user_id: Str, role: Role = :contributor, make_edit: fn(edit State)) -> Bool {
  before = sample_state()
  var after = copy before, tx = saved_state.fake_tx(user_id, Moment.epoch(), role.rank())
  make_edit(edit after)
  saved_state.run_rules(before, after, edit tx)
  tx.broken_rule is none
}

test "only staff can set someone else's name" {
  expect is_allowed("ann", db => db.names.put("ann", "Ann"))
  expect not is_allowed("bo", db => db.names.put("ann", "Ann"))
  expect is_allowed("bo", :moderator, db => db.names.put("ann", "Ann"))
}

test "only the inventor changes the language" {
  role = each(Role.all)
  operator = Operator { meaning: "something new", position: 9 }
  expect is_allowed("ann", role, db => db.operators.put(each("+", "-"), operator))
    == (role is :inventor)
  expect is_allowed("ann", role, db => db.operators.remove("^")) == (role is :inventor)
  expect is_allowed("ann", role, db => db.expressions.put("new", written("+", "+")))
    == (role is :inventor)
  expect is_allowed("ann", role, db => db.expressions.remove("sum")) == (role is :inventor)
}

test "an expression never changes" {
  expect not is_allowed("ann", :inventor, db => db.expressions.put("sum", written("*", "+")))
}

test "an expression's operators are listed" {
  expect not is_allowed("ann", :inventor, db => db.expressions.put("new", written("+", "/")))
  expect not is_allowed("ann", :inventor, db => db.operators.remove(each("+", "*")))
}
