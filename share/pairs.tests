import ./expression { Expression }
import ./grouping { all_groupings }
import ./poll { poll_of }

test "a pair is counted in every expression that has it, in its own order" {
  found = contests([
    poll_of("a + b * c", [5, 1]),
    // a + (b * (c + d)), (a + b) * (c + d), (a + (b * c)) + d
    poll_of("a + b * c + d", [1, 0, 2, 4]),
    poll_of("a - b - c", []),
  ])

  expect found.get(("+", "*")) == Contest { poll_id: "a + b * c", left: 1 + 2, right: 5 + 1 + 4 }
  expect found.get(("*", "+")) == Contest { poll_id: "a + b * c + d", left: 4, right: 1 + 2 }
  expect found.get(("-", "-")) == Contest { poll_id: "a - b - c" } and found.size == 3
}

test "a value goes to the operator on its left just when a bracket closes after it" {
  long = Expression { values: ["a", "b", "c", "d", "e", "f"], operators: ["+", "+", "+", "+", "+"] }
  for grouping in all_groupings(5) {
    for at in 0..4 {
      expect goes_left(grouping, at) == grouping.text(long).contains("{long.values[at + 1]})")
    }
  }
}
