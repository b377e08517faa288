import ./poll { Debates, most_polls, most_symbols, polls_picked, random_table, score }
import ./precedence { some_symbols }
import ./questions { questions_of }
import ./rungs { levels_of }

test "annealing keeps the true score of the table that it finds" (debates: Debates) {
  polls = polls_picked(debates, 6)
  var best = Best { rungs: [0, 0, 0, 0, 0, 0], score: score([], polls) }
  anneal(questions_of(polls, some_symbols), edit best, 1)
  expect best.score == score(levels_of(best.rungs, some_symbols), polls)
  expect best.score <= score([], polls)
}

test "annealing does as well as a table that only a fifth of the readers follow" {
  var rng = random.new(each(1..4))
  hidden = random_table(edit rng, most_symbols)
  polls = most_polls(edit rng, most_symbols, [copy hidden, copy hidden], 8)
  var best = Best { rungs: List.filled(24, Size(0)), score: score([], polls) }
  anneal(questions_of(polls, most_symbols), edit best, 2)
  expect score(levels_of(best.rungs, most_symbols), polls) <= score(hidden, polls)
}
