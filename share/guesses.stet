// The pairs of operators that a table brackets with no counted expression to go on.
import ./deductions { Known }
import ./poll { Poll }
import ./precedence { Level, bracket, goes_first }
import ./rungs { Win, levels_of, number_of, rungs_of, stands_for, wins_in }

// Whether some other table brackets every counted expression as this one does, but brackets
// `a x b y c` the other way.
spec fn is_guess(levels: [Level], polls: [Poll], x: Text, y: Text) -> Bool {
  any other: List<Level> {
    agree_where_counted(other, levels, polls)
      and goes_first(other, x, y) != goes_first(levels, x, y)
  }
}

spec fn agree_where_counted(one: [Level], other: [Level], polls: [Poll]) -> Bool {
  every poll in polls {
    if poll.mine is not none {
      bracket(one, poll.expression.operators) == bracket(other, poll.expression.operators)
    }
  }
}

// For each listed operator X, gives every Y at which the table guesses `a X b Y c`.
pub fn guesses(levels: List<Level>, polls: [Poll], listed: [Text]) -> List<List<Text>> {
  require Set.of(listed).size == listed.size
  claim result.size == listed.size
  claim every at, x in listed {
    result[at] == listed.filter(y => is_guess(levels, polls, x, y))
  }

  known = settled_by(levels, polls, listed)
  prove every x in listed, y in listed {
    is_open(known, x, y, listed) == is_guess(levels, polls, x, y)
  } by {
    open_pairs_are_guesses(known, levels, polls, listed, x, y)
  }

  prove every x in listed {
    listed.filter(y => is_open(known, x, y, listed))
      == listed.filter(y => is_guess(levels, polls, x, y))
  } by {
    filter_same(listed, y => is_open(known, x, y, listed), y => is_guess(levels, polls, x, y))
  }

  listed.map(x => listed.filter(y => is_open(known, x, y, listed)))
}

fn is_open(known: Known, x: Text, y: Text, listed: [Text]) -> Bool {
  require known.size() == listed.size and listed.has(x) and listed.has(y)

  win = Win { winner: number_of(x, listed), loser: number_of(y, listed), side: :left }
  not known.has(win) and not known.rules_out(win)
}

// What a table has to do to bracket every counted expression as this one does.
pub fn settled_by(levels: List<Level>, polls: [Poll], listed: [Text]) -> Known {
  claim settles(result, levels, polls, listed)

  spec own = rungs_of(levels, listed)
  var known = Known(listed.size)
  for at, poll in polls {
    invariant settles(known, levels, polls[..at], listed)

    if not poll.counts() { continue }
    wins = wins_in(poll.grouping_under(levels), poll.expression.operators, listed)
    prove known.allows_with(wins, own)
    known = known.given_all(wins)
  }

  known
}

// ## Why the open pairs are just the guesses

pub spec fn settles(known: Known, levels: [Level], polls: [Poll], listed: [Text]) -> Bool {
  known.size() == listed.size and every other: List<Level>, rungs: List<Size> {
    if stands_for(rungs, other, listed) {
      known.allows(rungs) == agree_where_counted(other, levels, polls)
    }
  }
}

proof fn open_pairs_are_guesses(
  known: Known,
  levels: List<Level>,
  polls: [Poll],
  listed: [Text],
  x: Text,
  y: Text,
) {
  require settles(known, levels, polls, listed) and listed.all_distinct(symbol => symbol)
  require listed.has(x) and listed.has(y)
  claim is_open(known, x, y, listed) == is_guess(levels, polls, x, y)

  win = Win { winner: number_of(x, listed), loser: number_of(y, listed), side: :left }
  own = rungs_of(levels, listed)
  prove known.allows(own)
  if is_open(known, x, y, listed) {
    // This builds the other table.
    rungs = known.given(if win.holds(own) { win.reversed() } else { win }).rungs()
    other = levels_of(rungs, listed)
    prove agree_where_counted(other, levels, polls)
      and goes_first(other, x, y) != goes_first(levels, x, y)
  } else {
    prove every other: List<Level> {
      if agree_where_counted(other, levels, polls) {
        goes_first(other, x, y) == goes_first(levels, x, y)
      }
    } by {
      prove known.allows(rungs_of(other, listed))
    }
  }
}
