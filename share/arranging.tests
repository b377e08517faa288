import ./levels { Levels, placed }
import ./precedence { Pick, levels_from }

test "an operator joins a level, and takes its side" {
  start = levels_from("right ^; left * /; left +")
  expect moved(start, "/", 1, index: 1) == levels_from("right ^ /; left *; left +")
  expect moved(start, "^", 5) == levels_from("left * /; left ^ +")
  expect moved(start, "*", 3, index: 1) == levels_from("right ^; left / *; left +")
}

test "an operator that's dropped in a gap starts a level there" {
  start = levels_from("right ^ *; left +")
  expect moved(start, "+", 0) == levels_from("left +; right ^ *")
  expect moved(start, "*", 2) == levels_from("right ^; right *; left +")
  expect moved(start, "^", 4) == levels_from("right *; left +; right ^")
  expect moved(start, "+", each(2, 4)) == start
}

test "no moves lose an operator, repeat one or leave a level empty" (moves: List<(Pick, u8, u8)>) {
  symbols: List<Text> = ["*", "+", "-", "/", "^", "|>"]
  var arranged = levels_from("left * + - / ^ |>")
  for (pick, slot, index) in moves {
    arranged = moved(arranged, symbols[pick], slot % slots(arranged).size, index: index)
    expect placed(arranged).sorted() == symbols and Levels.of(arranged) is not none
  }
}
