import ./expression { Expression }
import ./levels { places_just }
import ./poll { poll_of, tally }
import ./precedence { Pick, Side, bracket, levels_from, some_symbols }

test "the change that helps the most readers is suggested" {
  polls = [poll_of("a + b * c", [5, 1]), poll_of("a ^ b ^ c", [3, 1])]
  expect suggest(levels_from("left ^; left + *"), polls)?.levels == levels_from("left ^; right + *")
  expect suggest(levels_from("left ^; left +; left *"), polls)?.advice == "Moved + to just below *"
  expect suggest(levels_from("left ^; left *; left +"), polls)?.advice == "Grouped ^ from the right"
}

test "of the moves that help as much, the shortest is suggested" {
  polls = [poll_of("a + b * c", [5, 1])]
  expect suggest(levels_from("left ^; left * +; left -"), polls)?.advice
    == "Grouped * + from the right"
  expect suggest(levels_from("left ^; left +; right *; left -"), polls)?.advice
    == "Moved + to the level of *"
}

test "nothing is suggested if no change would help" {
  expect suggest(levels_from("left *; left +"), [poll_of("a + b * c", [5, 1])]) is none
  expect suggest(levels_from("left + *"), [poll_of("a + b * c", [2, 2])]) is none
  expect suggest(levels_from("left + *"), []) is none and suggest([], []) is none
}

test "suggestions keep every operator, and stop only when no one move helps" (
  counts: (Pick, Pick, Pick, Pick, Pick),
) {
  polls = [
    poll_of("a + b * c ^ d", [counts.0, counts.1, counts.2, counts.3, counts.4]),
    poll_of("a ^ b - c", [counts.3, counts.0]),
  ]

  var arranged = levels_from("left + - * ^")
  while suggest(arranged, polls) is some(better) { arranged = better.levels }
  expect places_just(arranged, ["+", "-", "*", "^"])
  for symbol in placed(arranged) {
    for slot in 0..=2 * arranged.size {
      expect score(moved(arranged, symbol, slot), polls) >= score(arranged, polls)
    }
  }
}

// Every table that one drag or one press in the editor can make from this one.
fn one_step_from(start: [Level]) -> List<List<Level>> {
  var found = List<List<Level>>()
  for symbol in some_symbols {
    for slot in 0..=2 * start.size { found.push(moved(start, symbol, slot)) }
  }

  for at, level in start {
    (above, below) = (start[..at], start[at + 1..])
    for side in Side.all { found.push(above + [Level { ..level, side }] + below) }
    if below.first() is some(next) { found.push(above + [next, level] + below[1..]) }
  }

  found
}

// One reader has read each three operators in a row as this table does.
fn read_as(table_levels: [Level], used: [Text]) -> List<Poll> {
  used.chunks(3).filter(it => it.size == 3).map(operators => {
    mine = bracket(table_levels, operators)
    expression = Expression { values: ["a", "b", "c", "d"], operators: operators.list() }
    Poll { id: expression.text(), expression, reader_count: 1, mine, tallies: tally([mine]) }
  })
}

test "if one step in the editor would please every reader, so does the suggestion" (
  places: [Pick; 6],
  sides: [Side; 3],
  used: [Pick; 15],
) {
  start = List
    .filled_by(3, at => Level {
      symbols: some_symbols.filter(
        symbol => places[some_symbols.find(symbol) else panic("listed")] % 3 == at
      ),
      side: sides[at],
    })
    .filter(level => not level.symbols.is_empty())

  for wanted in one_step_from(start) {
    polls = read_as(wanted, used.map(pick => some_symbols[pick]))
    expect score(suggest(start, polls)?.levels else start, polls) == 0
  }
}
