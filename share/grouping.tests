// Returns every grouping of `size` operators.
pub fn all_groupings(size: Int) -> List<Grouping> {
  if size == 0 { return [:value] }
  var all = List<Grouping>()
  for on_left in 0..size {
    for left in all_groupings(on_left) {
      for right in all_groupings(size - 1 - on_left) { all.push(:pair(left, right)) }
    }
  }

  all
}

const sample = Expression { values: ["a", "b", "c", "d"], operators: ["+", "*", "-"] }

test "each grouping is written with its own brackets" {
  expect all_groupings(3).map(grouping => grouping.text(sample)) == [
    "a + (b * (c - d))",
    "a + ((b * c) - d)",
    "(a + b) * (c - d)",
    "(a + (b * c)) - d",
    "((a + b) * c) - d",
  ]
}

test "a grouping fits only if it has as many operators as the expression" {
  size = each(0..=5)
  expect all_groupings(size).all(grouping => grouping.fits(sample) == (size == 3))
}

test "operators take their neighbors in the order that they're picked" {
  expect parts_after(3, []).size == 4
  expect parts_after(3, [1]) == [:value, :pair(:value, :value), :value]
  expect parts_after(3, [1, 0]).map(part => part.text(sample)) == ["(a + (b * c)) - d"]
  expect parts_after(3, [1, 2]).map(part => part.text(sample)) == ["a + ((b * c) - d)"]
}

test "two orders that put the brackets in the same places are the same reading" {
  expect parts_after(3, [0, 2]) == parts_after(3, [2, 0])
}

test "picking can reach all 42 groupings of five operators" {
  var reached = List<Grouping>()
  for picks in 0..625 {
    parts = parts_after(5, [picks % 5, picks / 5 % 5, picks / 25 % 5, picks / 125])
    if parts is [whole] and not reached.has(whole) { reached.push(whole) }
  }

  expect reached.size == 42 and all_groupings(5).all(grouping => reached.has(grouping))
}
