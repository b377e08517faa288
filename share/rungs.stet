// Tables and groupings in terms of numbers, which are quick to compare and simple to reason about.
// An operator is its position in `listed`. A table is a list that gives each operator a *rung*:
// those on a lower rung bind tighter, and an even rung groups from the left.
import ./grouping { Grouping }
import ./precedence { Level, Side, bracket, goes_first, level_of, obeys, only_one_obeys }

pub fn side_at(rung: Int) -> Side {
  if rung % 2 == 0 { :left } else { :right }
}

// The winner takes the value between the two operators when it stands on that `side` of the loser.
pub data Win { winner: Size, loser: Size, side: Side }

// The other way to bracket the same two operators, in the same order.
pub fn Win.reversed(self) -> Win {
  Win { winner: @loser, loser: @winner, side: if @side is :left { :right } else { :left } }
}

pub fn Win.is_among(self, count: Int) -> Bool { @winner < count and @loser < count }

pub fn Win.holds(self, rungs: [Size]) -> Bool {
  require @is_among(rungs.size)

  (own, other) = (rungs[@winner], rungs[@loser])
  own < other or (own == other and side_at(own) == @side)
}

// Whether the rungs and the levels are the same table.
pub spec fn stands_for(rungs: [Size], levels: [Level], listed: [Text]) -> Bool {
  rungs.size == listed.size and every x in 0..listed.size {
    every y in 0..listed.size {
      goes_first(levels, listed[x], listed[y])
        == (rungs[x] < rungs[y] or (rungs[x] == rungs[y] and rungs[x] % 2 == 0))
    }
  }
}

pub fn rungs_of(levels: [Level], listed: [Text]) -> List<Size> {
  claim stands_for(result, levels, listed)

  listed.map(symbol => {
    level = level_of(levels, symbol)
    Size(2 * level + if levels.get(level)?.side == :right { 1 } else { 0 })
  })
}

// There's a level for every rung up to the highest, so some may be empty.
pub fn levels_of(rungs: [Size], listed: [Text]) -> List<Level> {
  require rungs.size == listed.size and rungs.all(rung => rung < Size.max_items())
  proved require listed.all_distinct(symbol => symbol)
  claim stands_for(rungs, result, listed)
  claim never panics

  levels = List.filled_by((rungs.max() else 0) + 1, rung => Level {
    symbols: listed.filter(symbol => rungs[number_of(symbol, listed)] == rung),
    side: side_at(rung),
  })

  prove every x in 0..listed.size { number_of(listed[x], listed) == x }
  prove every x in 0..listed.size { levels[rungs[x]].symbols.has(listed[x]) }
  prove every x in 0..listed.size { level_of(levels, listed[x]) == rungs[x] }
  levels
}

pub fn number_of(symbol: Text, listed: [Text]) -> Size {
  claim result < listed.size and listed[result] == symbol

  listed.find(symbol) else panic("an expression's operators are all listed")
}

// All that a table has to do to give the operators this grouping.
pub fn wins_in(grouping: Grouping, operators: [Text], listed: [Text]) -> List<Win> {
  require grouping.size() == operators.size
  claim result.all(win => win.is_among(listed.size))
  claim every levels: List<Level>, rungs: List<Size> {
    if stands_for(rungs, levels, listed) {
      (bracket(levels, operators) == grouping) == result.all(win => win.holds(rungs))
    }
  } by {
    if obeys(grouping, levels, operators) {
      only_one_obeys(grouping, bracket(levels, operators), levels, operators)
    }
  }

  wins_to_obey(grouping, operators, listed)
}

// Each operator loses to all those in the brackets on either side of it.
fn wins_to_obey(grouping: Grouping, operators: [Text], listed: [Text]) -> List<Win> {
  require grouping.size() == operators.size
  claim result.all(win => win.is_among(listed.size))
  claim every levels: List<Level>, rungs: List<Size> {
    if stands_for(rungs, levels, listed) {
      obeys(grouping, levels, operators) == result.all(win => win.holds(rungs))
    }
  }

  :pair(left, right) = grouping else return []
  at = left.size()
  (before, loser, after) = (operators[..at], number_of(operators[at], listed), operators[at + 1..])
  before.map(symbol => Win { winner: number_of(symbol, listed), loser, side: :left })
    + after.map(symbol => Win { winner: number_of(symbol, listed), loser, side: :right })
    + wins_to_obey(left, before, listed)
    + wins_to_obey(right, after, listed)
}
