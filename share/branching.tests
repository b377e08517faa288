import ./poll { Debates, Poll, poll_of, polls_picked, score }
import ./precedence { every_table, some_symbols }
import ./questions { questions_of }
import ./rungs { levels_of }

// Starts from one level. Gives the floor, and the real score of the best table that it found.
fn explored(polls: [Poll], steps: Int) -> (Int, Int) {
  listed = some_symbols[..4]
  var best = Best { rungs: [0, 0, 0, 0], score: score([], polls) }
  floor = explore(questions_of(polls, listed), edit best, steps)
  expect best.score == score(levels_of(best.rungs, listed), polls)
  (floor, best.score)
}

test "majorities that go round in a circle can't all be pleased" {
  polls = [poll_of("a + b * c", [3]), poll_of("a * b ^ c", [2]), poll_of("a + b ^ c", [0, 4])]
  expect explored(polls, 100) == (2, 2)

  // Cut short, it claims no more than it has shown.
  expect explored(polls, 0) == (0, 5)
}

test "a grouping that no table gives surprises its readers under all of them" {
  expect explored([poll_of("a - b - c - d", [1, 0, 7, 0, 0])], 100) == (7, 7)
}

test "branching finds the score that trying every table does" (debates: Debates, steps: u8) {
  polls = polls_picked(debates, 4)
  lowest = every_table(some_symbols[..4]).map(it => score(it, polls)).min() else panic("no tables")
  expect explored(polls, 1_000) == (lowest, lowest)

  (floor, found) = explored(polls, steps % 8)
  expect floor <= lowest <= found
}
