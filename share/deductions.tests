fn win(winner: Size, loser: Size, side: Side) -> Win { Win { winner, loser, side } }

test "wins from one side chain, and leave the other side open" {
  known = Known(3).given(win(0, 1, :left)).given(win(1, 2, :left))
  expect known.has(win(0, 2, :left)) and known.rules_out(win(2, 0, :right))
  expect not known.has(win(0, 2, :right)) and not known.rules_out(win(0, 2, :right))
}

test "a chain with a win from each side wins from both" {
  known = Known(3).given(win(0, 1, :left)).given(win(1, 2, :right))
  expect known.has(win(0, 2, :left)) and known.has(win(0, 2, :right))
}

test "operators that beat each other share a level, and that settles its side" {
  known = Known(3).given(win(0, 1, :right)).given(win(1, 0, :right)).given(win(2, 0, :left))
  expect known.has(win(0, 0, :right)) and known.rules_out(win(1, 1, :left))
  expect known.rungs() == [7, 7, 2]
}

type Operator = Size where it < 24

test "the table that's built gives every win that was added" (
  wanted: List<(Operator, Operator, Side)>,
) {
  var known = Known(24), added = List<Win>()
  for (winner, loser, side) in wanted {
    next = win(winner, loser, side)
    if known.rules_out(next) { continue }
    known = known.given(next)
    added.push(next)
  }

  expect added.all(it => it.holds(known.rungs()))
}
