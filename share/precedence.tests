import ./expression

// Reads a table such as "right ^; left * /; left + -".
pub fn levels_from(text: Str) -> List<Level> {
  text.split(';').list().map(level => {
    words = level.words().list()
    side = Side.from_name(words[0]) else panic("a level begins with its side")
    Level { symbols: words[1..].map(word => Text(word)), side }
  })
}

// The operators that generated tests pick from.
pub const some_symbols: List<Text> = ["+", "-", "*", "^", "|>", "??"]

pub type Pick = Int where 0 <= it <= 5

fn bracketed(table_text: Str, typed: Str) -> Text {
  parsed = expression.parse(typed, some_symbols)
  bracket(levels_from(table_text), parsed.operators).text(parsed)
}

test "a tighter operator takes its values first" {
  expect bracketed("left *; left +", "a + b * c") == "a + (b * c)"
  expect bracketed("left +; left *", "a + b * c") == "(a + b) * c"
  expect bracketed("right ^; left *; left + -", "a - b * c ^ d ^ e + f")
    == "(a - (b * (c ^ (d ^ e)))) + f"
}

test "operators on one level group from its side" {
  expect bracketed("left + - *", "a + b * c - d") == "((a + b) * c) - d"
  expect bracketed("right + - *", "a + b * c - d") == "a + (b * (c - d))"
}

test "operators that a table doesn't place are loosest, and group from the left" {
  expect bracketed("right +", "a |> b + c ?? d |> e") == "((a |> (b + c)) ?? d) |> e"
}

// The way that it's taught at school, which works from the inside out where `bracket` works from
// the outside in.
pub fn by_hand(levels: [Level], operators: [Text]) -> Grouping {
  var order = List<Size>()
  for level in levels + [Level { symbols: operators.list(), side: :left }] {
    var found = List.filled_by(operators.size, at => Size(at))
    found.retain(at => level.symbols.has(operators[at]) and not order.has(at))
    order.extend(if level.side is :left { found } else { found.reversed() })
  }

  grouping.parts_after(operators.size, order)[0]
}

pub fn levels_picked(picks: [(List<Pick>, Side)]) -> List<Level> {
  picks.map(((chosen, side)) => Level { symbols: chosen.map(pick => some_symbols[pick]), side })
}

test "any table brackets as it would by hand" (picks: List<(List<Pick>, Side)>, used: List<Pick>) {
  (levels, operators) = (levels_picked(picks), used.map(pick => some_symbols[pick]))
  expect bracket(levels, operators) == by_hand(levels, operators)
}

// Every table that places just these operators. Five of them have 9,002.
pub fn every_table(listed: [Text]) -> List<List<Level>> {
  symbol = listed.last() else return [[]]
  var found = List<List<Level>>()
  for smaller in every_table(listed[..listed.size - 1]) {
    for at in 0..=smaller.size {
      (above, below) = (smaller[..at], smaller[at..])
      for side in Side.all {
        found.push(above + [Level { symbols: [symbol], side }] + below)
      }

      if below.first() is some(level) {
        found.push(above + [Level { ..level, symbols: level.symbols + [symbol] }] + below[1..])
      }
    }
  }

  found
}

expect every_table(some_symbols[..2]).size == 10 and every_table(some_symbols[..5]).size == 9002
