import random
import ./expression
import ./grouping { all_groupings }
import ./precedence { Pick, Side, by_hand, levels_from, levels_picked, some_symbols }

// `counts` says how many people gave each grouping, going from `a + (b + c)` to `(a + b) + c`.
pub fn poll_of(typed: Str, counts: [Int]) -> Poll {
  parsed = expression.parse(typed, ["+", "-", "*", "^"])
  var readings = List<Grouping>()
  for i, count in counts {
    readings.grow_by(count, all_groupings(parsed.operators.size)[i])
  }

  Poll {
    id: typed,
    expression: parsed,
    reader_count: readings.size,
    mine: readings.first(),
    tallies: tally(readings),
  }
}

test "a score counts each reading that differs, and not each expression or each person" {
  polls = [poll_of("a + b * c", [5, 1]), poll_of("a - b - c", [2, 4]), poll_of("a ^ b ^ c", [])]
  expect score(levels_from("left *; left + -"), polls) == 1 + 2
  expect score(levels_from("left + - *"), polls) == 5 + 2
  expect score(levels_from("right + - *"), polls) == 1 + 4
  expect counted(polls) == 12
}

test "a reading with two misplaced brackets is still one surprise" {
  expect score(levels_from("left +"), [poll_of("a + b + c + d", [1])]) == 1
}

test "a table whose grouping nobody gave surprises everyone" {
  expect score(levels_from("left +"), [poll_of("a + b + c + d", [1, 2, 0, 3, 0])]) == 6
}

test "a score is never below nothing, or above the number of readings" (
  picks: List<(List<Pick>, Side)>,
  counts: (Pick, Pick, Pick, Pick, Pick),
) {
  polls = [poll_of("a + b * c - d", [counts.0, counts.1, counts.2, counts.3, counts.4])]
  expect 0 <= score(levels_picked(picks), polls) <= polls[0].reader_count
}

// An expression with these operators, which the viewer has read unless there are no readings.
pub fn poll_with(operators: [Text], readings: [Grouping]) -> Poll {
  values = List.filled(operators.size + 1, Text("x"))
  Poll {
    id: operators.join(" "),
    expression: expression.Expression { values, operators: operators.list() },
    reader_count: readings.size,
    mine: readings.first(),
    tallies: tally(readings),
  }
}

// Expressions over the first few of `some_symbols`, each read in a few ways by a few people.
pub type Camps = List<(u8, Pick)> where it.size <= 4
pub type Used = List<Pick> where 2 <= it.size <= 5
pub type Debates = List<(Used, Camps)> where it.size <= 10

pub fn polls_picked(debates: [(Used, Camps)], operator_count: Size) -> List<Poll> {
  debates.map(((used, camps)) => {
    ways = all_groupings(used.size)
    readings = camps.flat_map(((way, others)) => List.filled(others + 1, ways[way % ways.size]))
    poll_with(used.map(pick => some_symbols[pick % operator_count]), readings)
  })
}

pub const most_symbols: List<Text> = List.filled_by(24, number => "op{number}")

// Each operator is on one of eight levels, with mixed sides.
pub fn random_table(edit rng: random.Rng, listed: [Text]) -> List<Level> {
  var table_levels = List.filled_by(8, _ => Level { symbols: [], side: Side.all[rng.below(2)] })
  for symbol in listed { table_levels[rng.below(8)].symbols.push(symbol) }
  table_levels.filter(level => not level.symbols.is_empty())
}

// The most expressions that a language can have. Each has a reader for each table in `instincts`,
// who follows it, and `strays` more who read at random.
pub fn most_polls(
  edit rng: random.Rng,
  listed: [Text],
  instincts: [List<Level>],
  strays: Int,
) -> List<Poll> {
  ways = List.filled_by(6, size => all_groupings(size))
  List.filled_by(300, number => {
    size = 2 + number % 4
    operators = List.filled_by(size, _ => copy listed[rng.below(listed.size)])
    at_random = List.filled_by(strays, _ => copy ways[size][rng.below(ways[size].size)])
    poll_with(operators, instincts.map(it => by_hand(it, operators)) + at_random)
  })
}
