import ./grouping { all_groupings }
import ./levels { fitted }
import ./precedence { Pick, by_hand, levels_from, levels_picked, some_symbols }

test "a rung tells a level and its side, and an operator that isn't placed is loosest" {
  levels = levels_from("right ^; left *; left + -; right ??")
  expect rungs_of(levels, some_symbols) == [4, 4, 2, 1, 8, 7]
  expect fitted(levels_of([4, 4, 2, 1, 8, 7], some_symbols), some_symbols)
    == fitted(levels, some_symbols)
}

test "a grouping's wins all hold just when a table gives that grouping" (
  picks: List<(List<Pick>, Side)>,
  used: [Pick; 4],
) {
  (levels, operators) = (levels_picked(picks), used.map(pick => some_symbols[pick]))
  rungs = rungs_of(levels, some_symbols)
  expect all_groupings(4)
      .filter(it => wins_in(it, operators, some_symbols).all(win => win.holds(rungs)))
    == [by_hand(levels, operators)]
}
