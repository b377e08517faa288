// What follows from some wins. If + beats * and * beats ^, then + beats ^ in every table.
import ./precedence { Side }
import ./rungs { Win }

// A set of operators, with a bit for each. That's room for more than a language may have.
type Bits = u32

const bit_count = 30

fn has(bits: Bits, operator: Size) -> Bool {
  operator < bit_count and ((bits >> operator) & 1) == 1
}

fn just(operator: Size) -> Bits {
  require operator < bit_count
  claim every other in 0..bit_count { has(result, other) == (other == operator) }

  u32(1) << operator
}

fn union(one: Bits, other: Bits) -> Bits {
  claim every operator in 0..bit_count {
    has(result, operator) == (has(one, operator) or has(other, operator))
  }

  one | other
}

// The operators that one operator is known to beat, from each side.
data Beaten { from_left: Bits = 0, from_right: Bits = 0 }

fn beats(rows: [Beaten], x: Size, y: Size, side: Side) -> Bool {
  require x < rows.size

  has(if side is :left { rows[x].from_left } else { rows[x].from_right }, y)
}

fn is_at_or_above(rows: [Beaten], x: Size, y: Size) -> Bool {
  require x < rows.size

  x == y or beats(rows, x, y, :left) or beats(rows, x, y, :right)
}

// Some wins that one table can give, along with all that follows from them.
pub type Known { rows: List<Beaten> }
  claim @rows.size <= bit_count and is_closed(@rows) and is_consistent(@rows)

pub fn Known.new(size: Size) -> Known {
  require size <= bit_count
  claim result.size() == size
  claim every rungs: List<Size> {
    if rungs.size == size { result.allows(rungs) }
  }

  Known { rows: List.filled(size, Beaten {}) }
}

pub fn Known.size(self) -> Size { @rows.size }

pub fn Known.has(self, win: Win) -> Bool {
  require win.is_among(@size())
  claim every rungs: List<Size> {
    if result and @allows(rungs) { win.holds(rungs) }
  }

  beats(@rows, win.winner, win.loser, win.side)
}

pub fn Known.rules_out(self, win: Win) -> Bool {
  require win.is_among(@size())
  claim every rungs: List<Size> {
    if result and @allows(rungs) { not win.holds(rungs) }
  }

  @has(win.reversed())
}

// Whether the table gives every win that's known.
pub spec fn Known.allows(self, rungs: [Size]) -> Bool { all_agree(@rows, rungs) }

pub fn Known.given(self, win: Win) -> Known {
  require win.is_among(@size()) and not @rules_out(win)
  claim result.size() == @size()
  claim every rungs: List<Size> {
    result.allows(rungs) == (@allows(rungs) and win.holds(rungs))
  }

  below = @rows[win.loser]
  reached = union(just(win.loser), union(below.from_left, below.from_right))
  rows = List.filled_by(@rows.size, x => {
    row = @rows[x]
    if not is_at_or_above(@rows, x, win.winner) { return row }
    on_left = win.side is :left or has(row.from_left, win.winner)
    on_right = win.side is :right or has(row.from_right, win.winner)
    Beaten {
      from_left: union(row.from_left, if on_left { reached } else { below.from_left }),
      from_right: union(row.from_right, if on_right { reached } else { below.from_right }),
    }
  })

  prove adds(rows, @rows, win)
  proof stays_closed(rows, @rows, win)
  proof stays_consistent(rows, @rows, win)
  prove every rungs: List<Size> {
    if rungs.size == rows.size {
      all_agree(rows, rungs) == (all_agree(@rows, rungs) and win.holds(rungs))
    }
  } by {
    adds_just_the_win(rows, @rows, win, rungs)
  }

  Known { rows }
}

// Adds the wins in turn, leaving out any that's ruled out by then.
pub fn Known.given_all(self, wins: [Win]) -> Known {
  require wins.all(win => win.is_among(@size()))
  claim result.size() == @size()
  claim every rungs: List<Size> {
    if result.allows(rungs) { @allows(rungs) }
  }

  // None is left out if some table gives them all.
  claim if any rungs: List<Size> { @allows_with(wins, rungs) } {
    every rungs: List<Size> { result.allows(rungs) == @allows_with(wins, rungs) }
  }

  var known = copy self
  for at, win in wins {
    invariant known.size() == @size()
    invariant every rungs: List<Size> {
      if known.allows(rungs) { @allows(rungs) }
    }

    invariant if any rungs: List<Size> { @allows_with(wins, rungs) } {
      every rungs: List<Size> { known.allows(rungs) == @allows_with(wins[..at], rungs) }
    }

    if not known.has(win) and not known.rules_out(win) { known = known.given(win) }
  }

  known
}

pub spec fn Known.allows_with(self, wins: [Win], rungs: [Size]) -> Bool {
  require wins.all(win => win.is_among(@size()))

  @allows(rungs) and wins.all(win => win.holds(rungs))
}

// One table that gives all the known wins. That there always is one shows that nothing has been
// missed: a win that isn't ruled out can be added, and some table then gives it.
pub fn Known.rungs(self) -> List<Size> {
  claim @allows(result) and result.all(rung => rung <= 2 * @size() + 1)

  rungs = List.filled_by(@rows.size, y => rung_of(@rows, y))
  prove every x in 0..rungs.size, y in 0..rungs.size { agrees(@rows, rungs, x, y) } by {
    rungs_agree(@rows, rungs, x, y)
  }

  rungs
}

fn rung_of(rows: [Beaten], y: Size) -> Size {
  require y < rows.size <= bit_count

  2 * count_above(rows, y, rows.size) + if beats(rows, y, y, :right) { 1 } else { 0 }
}

// How many of the first `end` operators are at or above `y`.
fn count_above(rows: [Beaten], y: Size, end: Size) -> Size {
  require end <= rows.size
  claim result <= end

  if end == 0 { return 0 }
  count_above(rows, y, end - 1) + if is_at_or_above(rows, end - 1, y) { 1 } else { 0 }
}

// ## Why just the right things follow

// If x is at or above y, and y is at or above z, then a win from either step carries through.
spec fn chains(rows: [Beaten], x: Size, y: Size, z: Size) -> Bool {
  require x < rows.size and y < rows.size

  if is_at_or_above(rows, x, y) and is_at_or_above(rows, y, z) {
    (beats(rows, x, z, :left) or not (beats(rows, x, y, :left) or beats(rows, y, z, :left)))
      and (beats(rows, x, z, :right)
        or not (beats(rows, x, y, :right) or beats(rows, y, z, :right)))
  } else {
    true
  }
}

spec fn is_closed(rows: [Beaten]) -> Bool {
  every x in 0..rows.size, y in 0..rows.size, z in 0..rows.size { chains(rows, x, y, z) }
}

spec fn is_consistent(rows: [Beaten]) -> Bool {
  every x in 0..rows.size { not (beats(rows, x, x, :left) and beats(rows, x, x, :right)) }
}

spec fn all_agree(rows: [Beaten], rungs: [Size]) -> Bool {
  rungs.size == rows.size
    and every x in 0..rows.size, y in 0..rows.size { agrees(rows, rungs, x, y) }
}

spec fn agrees(rows: [Beaten], rungs: [Size], x: Size, y: Size) -> Bool {
  require x < rows.size and y < rows.size and rungs.size == rows.size

  (not beats(rows, x, y, :left) or Win { winner: x, loser: y, side: :left }.holds(rungs))
    and (not beats(rows, x, y, :right) or Win { winner: x, loser: y, side: :right }.holds(rungs))
}

// Whether the new rows have the old wins, every chain that goes through `win`, and nothing else.
spec fn adds(new_rows: [Beaten], rows: [Beaten], win: Win) -> Bool {
  new_rows.size == rows.size
    and win.is_among(rows.size)
    and every x in 0..rows.size, z in 0..rows.size { adds_at(new_rows, rows, win, x, z) }
}

spec fn adds_at(new_rows: [Beaten], rows: [Beaten], win: Win, x: Size, z: Size) -> Bool {
  require x < rows.size and new_rows.size == rows.size and win.is_among(rows.size)

  beats(new_rows, x, z, :left) == follows(rows, win, x, z, :left)
    and beats(new_rows, x, z, :right) == follows(rows, win, x, z, :right)
}

spec fn follows(rows: [Beaten], win: Win, x: Size, z: Size, side: Side) -> Bool {
  require x < rows.size and win.is_among(rows.size)

  beats(rows, x, z, side)
    or (is_at_or_above(rows, x, win.winner)
      and is_at_or_above(rows, win.loser, z)
      and (side == win.side or beats(rows, x, win.winner, side) or beats(rows, win.loser, z, side)))
}

proof fn stays_closed(new_rows: [Beaten], rows: [Beaten], win: Win) {
  require adds(new_rows, rows, win) and is_closed(rows)
  require not beats(rows, win.loser, win.winner, win.reversed().side)
  claim is_closed(new_rows)

  (top, bottom) = (win.winner, win.loser)
  prove every x in 0..rows.size, y in 0..rows.size, z in 0..rows.size {
    chains(new_rows, x, y, z)
  } by {
    prove adds_at(new_rows, rows, win, x, y)
      and adds_at(new_rows, rows, win, y, z)
      and adds_at(new_rows, rows, win, x, z)
    prove chains(rows, x, y, z)
      and chains(rows, x, y, top)
      and chains(rows, bottom, y, z)
      and chains(rows, bottom, y, top)
  }
}

proof fn stays_consistent(new_rows: [Beaten], rows: [Beaten], win: Win) {
  require adds(new_rows, rows, win) and is_closed(rows) and is_consistent(rows)
  require not beats(rows, win.loser, win.winner, win.reversed().side)
  claim is_consistent(new_rows)

  (top, bottom) = (win.winner, win.loser)
  prove every x in 0..rows.size {
    not (beats(new_rows, x, x, :left) and beats(new_rows, x, x, :right))
  } by {
    prove adds_at(new_rows, rows, win, x, x)
    prove chains(rows, bottom, x, top) and chains(rows, x, x, top)
  }
}

proof fn adds_just_the_win(new_rows: [Beaten], rows: [Beaten], win: Win, rungs: [Size]) {
  require adds(new_rows, rows, win) and rungs.size == rows.size
  claim all_agree(new_rows, rungs) == (all_agree(rows, rungs) and win.holds(rungs))

  (top, bottom) = (win.winner, win.loser)
  if all_agree(new_rows, rungs) {
    prove adds_at(new_rows, rows, win, top, bottom) and agrees(new_rows, rungs, top, bottom)
    prove every x in 0..rows.size, z in 0..rows.size { agrees(rows, rungs, x, z) } by {
      prove adds_at(new_rows, rows, win, x, z) and agrees(new_rows, rungs, x, z)
    }
  } else if all_agree(rows, rungs) and win.holds(rungs) {
    prove every x in 0..rows.size, z in 0..rows.size { agrees(new_rows, rungs, x, z) } by {
      prove adds_at(new_rows, rows, win, x, z)
      prove agrees(rows, rungs, x, z)
        and agrees(rows, rungs, x, top)
        and agrees(rows, rungs, bottom, z)
    }
  }
}

proof fn rungs_agree(rows: [Beaten], rungs: [Size], x: Size, y: Size) {
  require rows.size <= bit_count and is_closed(rows) and is_consistent(rows)
  require x < rows.size and y < rows.size and rungs.size == rows.size
  require rungs[x] == rung_of(rows, x) and rungs[y] == rung_of(rows, y)
  claim agrees(rows, rungs, x, y)

  prove chains(rows, x, y, x) and chains(rows, y, x, y)

  if is_at_or_above(rows, x, y) { has_fewer_above(rows, x, y, rows.size) }
  if is_at_or_above(rows, y, x) { has_fewer_above(rows, y, x, rows.size) }
}

proof fn has_fewer_above(rows: [Beaten], x: Size, y: Size, end: Size) {
  require is_closed(rows) and x < rows.size and y < rows.size and end <= rows.size
  require is_at_or_above(rows, x, y)
  claim count_above(rows, x, end) + Int(y < end and not is_at_or_above(rows, y, x))
    <= count_above(rows, y, end)

  if end > 0 {
    has_fewer_above(rows, x, y, end - 1)
    prove chains(rows, end - 1, x, y)
  }
}
