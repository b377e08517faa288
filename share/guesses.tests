import ./poll { poll_of, poll_with }
import ./precedence { by_hand, every_table, levels_from }

fn guessed(table_text: Str, polls: [Poll], listed: [Text]) -> List<Text> {
  var found = List<Text>()
  for at, row in guesses(levels_from(table_text), polls, listed) {
    for y in row { found.push("{listed[at]} {y}") }
  }

  found
}

const school = "right ^; left *; left +"

test "with nothing read, every pair is a guess" {
  expect guessed(school, [poll_of("a + b * c", [])], ["+", "*", "^"]).size == 9
  expect guessed(school, [], []).is_empty()
}

test "a pair that the counted expressions decide is no guess, even if nobody posted it" {
  polls = [poll_of("a + b * c", [1]), poll_of("a * b ^ c", [1])]
  expect guessed(school, polls, ["+", "*", "^"]) == ["+ +", "* +", "* *", "^ +", "^ *", "^ ^"]
  more = polls[..] + [poll_of("x * y + z", each([1, 0], [0, 1]))]
  expect guessed(school, more, ["+", "*", "^"]) == ["+ +", "* *", "^ *", "^ ^"]
  expect guessed(school, more, ["+", "*", "^", "??"]).size == 11
}

test "neighbors in a longer expression can still be a guess" {
  // In `(a * b) + (c ^ d)`, nothing says how * and ^ would settle a value.
  expect guessed(school, [poll_of("a * b + c ^ d", [1])], ["+", "*", "^"])
    == ["+ +", "+ *", "* *", "* ^", "^ +", "^ *", "^ ^"]
}

const symbols: List<Text> = ["+", "-", "*", "^"]

type Operator = Size where it < 4
type Operators = List<Operator> where 2 <= it.size <= 5
type Posted = List<(Operators, Bool)> where it.size <= 6

test "the guesses are those that trying every other table finds" (posted: Posted, pick: u16) {
  tables = every_table(symbols)
  own = tables[pick % tables.size]
  polls = posted.map(((numbers, is_read)) => {
    operators = numbers.map(number => symbols[number])
    poll_with(operators, if is_read { [by_hand([], operators)] } else { [] })
  })

  counted = polls.filter(it => it.reader_count > 0).map(it => it.expression.operators)
  others = tables.filter(other => counted.all(it => by_hand(other, it) == by_hand(own, it)))
  expect guesses(own, polls, symbols) == symbols.map(
    x => symbols.filter(y => others.any(it => by_hand(it, [x, y]) != by_hand(own, [x, y])))
  )
}
