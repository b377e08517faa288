// A table of operators, and the one grouping that it gives an expression.
import ./grouping { Grouping, operator_count }

// Which way a run of operators on one level groups. From the left, `a - b - c` is `(a - b) - c`.
pub type Side = left | right

// A table is a list of levels, with the tightest first. A level has one side, so its operators
// can't disagree about which of them goes first.
pub data Level { symbols: List<Text>, side: Side }

// Operators that the table doesn't place share an extra level below the rest.
pub fn level_of(levels: [Level], symbol: Text) -> Size {
  claim result <= levels.size
  claim if result < levels.size { levels[result].symbols.has(symbol) }
  claim every tighter in 0..result { not levels[tighter].symbols.has(symbol) }

  levels.find_where(level => level.symbols.has(symbol)) else levels.size
}

fn side_of(levels: [Level], level: Size) -> Side {
  claim result == if level < levels.size { levels[level].side } else { Side.left }

  levels.get(level)?.side else :left
}

pub fn bracket(levels: [Level], operators: [Text]) -> Grouping {
  claim obeys(result, levels, operators)
  claim terminates
  decreases operators.size

  if operators.is_empty() { return :value }
  at = applied_last(levels, operators)

  // allow(deep-input): An expression has at most five operators.
  :pair(bracket(levels, operators[..at]), bracket(levels, operators[at + 1..]))
}

// Returns the position of the loosest operator. If several tie, it's the one that's furthest from
// their level's side.
fn applied_last(levels: [Level], operators: [Text]) -> Size {
  require not operators.is_empty()
  claim result < operators.size and waits_for_the_rest(levels, operators, result)

  var last: Size = 0
  for at in 1..operators.size {
    // Of the operators so far, `last` is the one that every other goes before.
    invariant last < at and waits_for_the_rest(levels, operators[..at], last)

    (level, loosest) = (level_of(levels, operators[at]), level_of(levels, operators[last]))
    if level > loosest or (level == loosest and side_of(levels, level) is :left) { last = at }
  }

  last
}

// ## What a table means

// Whether `x earlier y later z` is `(x earlier y) later z`.
pub spec fn goes_first(levels: [Level], earlier: Text, later: Text) -> Bool {
  level = level_of(levels, earlier)
  level < level_of(levels, later)
    or (level == level_of(levels, later) and side_of(levels, level) is :left)
}

spec fn waits_for_the_rest(levels: [Level], operators: [Text], at: Int) -> Bool {
  (every i in 0..at { goes_first(levels, operators[i], operators[at]) })
    and (every i in at + 1..operators.size { not goes_first(levels, operators[at], operators[i]) })
}

// A grouping obeys a table if it uses each operator once, and the table puts each one after all
// those in the brackets on either side of it.
pub spec fn obeys(grouping: Grouping, levels: [Level], operators: [Text]) -> Bool {
  :pair(left, right) = grouping else return operators.is_empty()
  at = operator_count(left)
  operator_count(grouping) == operators.size
    and at < operators.size
    and waits_for_the_rest(levels, operators, at)
    and obeys(left, levels, operators[..at])
    and obeys(right, levels, operators[at + 1..])
}

// `bracket` gives a grouping that obeys the table, and this shows that there's no other.
pub proof fn only_one_obeys(one: Grouping, other: Grouping, levels: [Level], operators: [Text]) {
  require obeys(one, levels, operators) and obeys(other, levels, operators)
  claim one == other

  if one is :pair(left, right) and other is :pair(other_left, other_right) {
    at = operator_count(left)
    only_one_obeys(left, other_left, levels, operators[..at])
    only_one_obeys(right, other_right, levels, operators[at + 1..])
  }
}

// Two tables that settle each pair of an expression's operators alike bracket it alike.
pub proof fn pairs_decide(one: [Level], other: [Level], operators: [Text]) {
  require every a in operators {
    every b in operators { goes_first(one, a, b) == goes_first(other, a, b) }
  }

  claim bracket(one, operators) == bracket(other, operators)

  obeys_alike(bracket(one, operators), one, other, operators)
  only_one_obeys(bracket(one, operators), bracket(other, operators), other, operators)
}

proof fn obeys_alike(grouping: Grouping, one: [Level], other: [Level], operators: [Text]) {
  require every a in operators {
    every b in operators { goes_first(one, a, b) == goes_first(other, a, b) }
  }

  require obeys(grouping, one, operators)
  claim obeys(grouping, other, operators)

  if grouping is :pair(left, right) {
    at = operator_count(left)
    obeys_alike(left, one, other, operators[..at])
    obeys_alike(right, one, other, operators[at + 1..])
  }
}
