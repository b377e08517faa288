import ./precedence { Pick, Side, bracket, levels_from, levels_picked }

test "a table has no operator twice, and no empty level" {
  expect is_well_formed(levels_from("left *; right + -"))
  expect not is_well_formed(levels_from(each("left + +", "left +; right +", "left +; right")))
}

test "a table is fitted to the operators that are listed now" {
  table_levels = levels_from("right ^; left * /; right ??")
  listed: List<Text> = ["+", "*", "??", "-"]
  expect fitted(table_levels, listed) == levels_from("left *; right ??; left + -")
  expect not places_just(table_levels, listed) and places_just(fitted(table_levels, listed), listed)
}

test "fitting a table changes none of its groupings" (
  picks: List<(List<Pick>, Side)>,
  used: List<Pick>,
) {
  listed: List<Text> = ["+", "*", "^", "new", "newer", "??"]
  (table_levels, operators) = (levels_picked(picks), used.map(pick => listed[pick]))
  expect bracket(fitted(table_levels, listed), operators) == bracket(table_levels, operators)
}

test "tables bracket alike unless they differ on a pair of listed operators" {
  (school, listed) = (levels_from("left *; left + -"), ["+", "-", "*", "??"].map(it => Text(it)))
  for alike in ["left *; left - +", "left *; left + -; left ??", "right ^; left *; left + -"] {
    expect bracket_alike(school, levels_from(alike), listed)
  }

  for unlike in [
    "right *; left + -",
    "left + -; left *",
    "left *; left +; left -",
    "left *; left + - ??",
    "left *; left + -; right ??",
  ] {
    expect not bracket_alike(school, levels_from(unlike), listed)
  }
}
