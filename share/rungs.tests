import ./grouping { all_groupings }
import ./levels { fitted }
import ./precedence { Pick, by_hand, levels_from, levels_picked }

const listed: List<Text> = ["+", "-", "*", "^", "|>", "??"]

test "a rung tells a level and its side, and an operator that isn't placed is loosest" {
  levels = levels_from("right ^; left *; left + -; right ??")
  expect rungs_of(levels, listed) == [4, 4, 2, 1, 8, 7]
  expect fitted(levels_of([4, 4, 2, 1, 8, 7], listed), listed) == fitted(levels, listed)
}

test "a grouping's wins all hold just when a table gives that grouping" (
  picks: List<(List<Pick>, Side)>,
  used: [Pick; 4],
) {
  (levels, operators) = (levels_picked(picks), used.map(pick => listed[pick]))
  rungs = rungs_of(levels, listed)
  expect all_groupings(4).filter(it => wins_in(it, operators, listed).all(win => win.holds(rungs)))
    == [by_hand(levels, operators)]
}
