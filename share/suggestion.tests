import ./levels { places_just }
import ./poll { poll_of }
import ./precedence { Pick, levels_from }

test "the change that helps the most readers is suggested" {
  polls = [poll_of("a + b * c", [5, 1]), poll_of("a ^ b ^ c", [3, 1])]
  expect suggest(levels_from("left ^; left + *"), polls)?.levels == levels_from("left ^; right + *")
  expect suggest(levels_from("left ^; left +; left *"), polls)?.advice == "Moved + to just below *"
  expect suggest(levels_from("left ^; left *; left +"), polls)?.advice == "Grouped ^ from the right"
}

test "of the moves that help as much, the shortest is suggested" {
  polls = [poll_of("a + b * c", [5, 1])]
  expect suggest(levels_from("left ^; left * +; left -"), polls)?.advice
    == "Grouped * + from the right"
  expect suggest(levels_from("left ^; left +; right *; left -"), polls)?.advice
    == "Moved + to the level of *"
}

test "nothing is suggested if no change would help" {
  expect suggest(levels_from("left *; left +"), [poll_of("a + b * c", [5, 1])]) is none
  expect suggest(levels_from("left + *"), [poll_of("a + b * c", [2, 2])]) is none
  expect suggest(levels_from("left + *"), []) is none and suggest([], []) is none
}

test "suggestions keep every operator, and stop only when no one move helps" (
  counts: (Pick, Pick, Pick, Pick, Pick),
) {
  polls = [
    poll_of("a + b * c ^ d", [counts.0, counts.1, counts.2, counts.3, counts.4]),
    poll_of("a ^ b - c", [counts.3, counts.0]),
  ]

  var arranged = levels_from("left + - * ^")
  while suggest(arranged, polls) is some(better) { arranged = better.levels }
  expect places_just(arranged, ["+", "-", "*", "^"])
  for symbol in placed(arranged) {
    for slot in 0..=2 * arranged.size {
      expect score(moved(arranged, symbol, slot), polls) >= score(arranged, polls)
    }
  }
}
