import random
import ./poll {
  Debates, counted, most_polls, most_symbols, poll_of, poll_with, polls_picked, random_table,
}
import ./precedence { by_hand, every_table, levels_from, some_symbols }

fn found_from(table_text: Str, polls: [Poll], listed: [Text]) -> Finding {
  find_best(levels_from(table_text), [], polls, listed, :full)
}

fn flat(listed: [Text]) -> List<Level> { fitted([], listed) }

// F, as the ticket defines it.
fn leftover(polls: [Poll]) -> Int {
  counted(polls) - polls.sum(poll => poll.tallies.map(it => it.count).max() else 0)
}

test "the search finds a table that no single move leads to" {
  operators: List<Text> = ["+", "*", "-", "^"]
  reading = by_hand(levels_from("left * ^; left + -"), operators)
  polls = [poll_with(operators, [copy reading])]
  expect suggest(levels_from("left + - * ^"), polls) is none
  finding = found_from("left + - * ^", polls, some_symbols[..4])
  expect by_hand(finding.levels, operators) == reading and (finding.score, finding.floor) == (0, 0)
}

test "an arrangement that's as good as any stays exactly as it is" {
  polls = [poll_of("a + b * c", [3]), poll_of("a * b ^ c", [2]), poll_of("a + b ^ c", [0, 4])]
  finding = find_best(
    levels_from("left *; left ^ +"),
    [levels_from("left *; left +; left ^")],
    polls,
    ["+", "*", "^"],
    :full,
  )
  expect finding.levels == levels_from("left *; left ^ +")
  expect finding.verdict() == "No table scores lower than 2."
}

test "a finding says that it's certain only if its score is its floor" {
  expect Finding { levels: [], score: 3, floor: 2 }.verdict()
    == "Best found: 3. No table can score lower than 2."
  expect Finding { levels: [], score: 3, floor: 3 }.verdict() == "No table scores lower than 3."
}

test "unused operators stay near where they were" {
  listed: List<Text> = ["+", "-", "*", "^", "??", "and", "or"]
  finding = found_from(
    "right ^; left + -; left *; right ??; left and or",
    [poll_of("a + b * c", [1])],
    listed,
  )
  expect finding.levels == levels_from("right ^; left *; left + -; right ??; left and or")
}

// Checks all that's promised of any answer.
fn checked(
  arrangement: List<Level>,
  rival: List<Level>,
  polls: [Poll],
  listed: [Text],
  effort: Effort,
) -> Finding {
  finding = find_best(arrangement, [copy rival], polls, listed, effort)
  levels = finding.levels
  expect finding.score == score(levels, polls) and finding.score <= score(rival, polls)
  expect levels == arrangement or finding.score < score(arrangement, polls)
  expect suggest(levels, polls) is none
  expect levels.flat_map(it => it.symbols).sorted() == listed.sorted()
  expect levels.all(it => not it.symbols.is_empty())
  expect finding.floor == finding.score or finding.floor == leftover(polls)
  unused = listed.filter(symbol => not polls.any(it => it.expression.operators.has(symbol)))
  expect unused.all(x => unused.all(y => by_hand(levels, [x, y]) == by_hand(arrangement, [x, y])))
  finding
}

fn lowest_of_all(polls: [Poll], listed: [Text]) -> Int {
  every_table(listed).map(it => score(it, polls)).min() else panic("there's always a table")
}

test "the search is certain of the score that trying every table gives" (
  debates: Debates,
  seed: u16,
  effort: Effort,
) {
  var rng = random.new(seed)
  polls = polls_picked(debates, 4).filter(it => it.counts())
  listed = some_symbols + most_symbols[..4]
  (arrangement, rival) = (random_table(edit rng, listed), random_table(edit rng, listed[2..]))
  finding = checked(arrangement, rival, polls, listed, effort)
  expect finding.floor == finding.score and finding.score == lowest_of_all(polls, listed[..4])
}

test "the search is certain with five operators, even if 300 expressions are read at random" {
  set_time_limit(2m)
  var rng = random.new(1)
  polls = most_polls(edit rng, most_symbols[..5], [], each(1, 40))
  finding = checked(random_table(edit rng, most_symbols), [], polls, most_symbols, :hurried)
  expect finding.floor == finding.score and finding.score == lowest_of_all(polls, most_symbols[..5])
}

test "the search is certain if some table agrees with most readers of each expression" {
  set_time_limit(2m)
  var rng = random.new(each(1..4))
  (hidden, other) = (random_table(edit rng, most_symbols), random_table(edit rng, most_symbols))
  polls = most_polls(edit rng, most_symbols, [copy hidden, copy hidden, copy hidden, copy other], 1)
  finding = checked(flat(most_symbols), other, polls, most_symbols, :hurried)
  expect finding.floor == finding.score and finding.score == score(hidden, polls)
}

test "a search that isn't certain gives the readings that are left after the commonest" {
  set_time_limit(2m)
  var rng = random.new(1)
  instincts = List.filled_by(5, _ => random_table(edit rng, most_symbols))
  polls = most_polls(edit rng, most_symbols[..20], instincts, 2)
  finding = checked(instincts[0], instincts[1], polls, most_symbols, each(:hurried, :full))
  expect finding.verdict()
    == "Best found: {finding.score}. No table can score lower than {leftover(polls)}."
}
