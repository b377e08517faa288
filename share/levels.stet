// Keeping a table in step with the language's operators, which can change after it's proposed.
import ./precedence { Level, bracket, goes_first, level_of, pairs_decide }

pub type Levels = List<Level>
  where is_well_formed(it), "Put each operator on just one level, and leave no level empty."

fn is_well_formed(table_levels: [Level]) -> Bool {
  claim result
    == (table_levels.flat_map(level => level.symbols).all_distinct(symbol => symbol)
      and table_levels.all(level => level.symbols.size > 0))

  symbols = placed(table_levels)
  Set.of(symbols).size == symbols.size and table_levels.all(level => not level.symbols.is_empty())
}

pub fn placed(table_levels: [Level]) -> List<Text> { table_levels.flat_map(level => level.symbols) }

pub fn unplaced(table_levels: [Level], listed: [Text]) -> List<Text> {
  symbols = placed(table_levels)
  listed.filter(symbol => not symbols.has(symbol))
}

pub fn places_just(table_levels: [Level], listed: [Text]) -> Bool {
  claim result == every symbol: Text { listed.has(symbol) == is_placed(table_levels, symbol) }

  unplaced(table_levels, listed).is_empty()
    and placed(table_levels).all(symbol => listed.has(symbol))
}

pub spec fn is_placed(table_levels: [Level], symbol: Text) -> Bool {
  table_levels.any(level => level.symbols.has(symbol))
}

// Returns the table as it now works: without the operators that have been removed, and with those
// that it doesn't place on a level of their own.
pub fn fitted(table_levels: [Level], listed: [Text]) -> List<Level> {
  claim every symbol: Text { listed.has(symbol) == is_placed(result, symbol) }
  claim every operators: List<Text> {
    if operators.all(symbol => listed.has(symbol)) {
      bracket(result, operators) == bracket(table_levels, operators)
    }
  } by {
    pairs_decide(result, table_levels, operators)
  }

  claim every x in listed, y in listed {
    goes_first(result, x, y) == goes_first(table_levels, x, y)
  }

  var kept = table_levels.map(level => Level {
    ..level,
    symbols: level.symbols.filter(symbol => listed.has(symbol)),
  })

  kept.push(extra_level(table_levels, listed))

  // So far each listed operator has kept its level, and then only empty levels go.
  prove every symbol in listed { level_of(kept, symbol) == level_of(table_levels, symbol) }
  prove every symbol in listed { kept[level_of(table_levels, symbol)].symbols.has(symbol) }
  prove every symbol: Text { listed.has(symbol) == is_placed(kept, symbol) }
  prove every a in listed {
    every b in listed { goes_first(kept, a, b) == goes_first(table_levels, a, b) }
  }

  prove every a in listed {
    every b in listed { goes_first(occupied(kept), a, b) == goes_first(kept, a, b) }
  } by {
    empty_levels_settle_nothing(kept, a, b)
  }

  kept.filter(level => not level.symbols.is_empty())
}

pub fn extra_level(table_levels: [Level], listed: [Text]) -> Level {
  Level { symbols: unplaced(table_levels, listed), side: :left }
}

// Whether two tables bracket every `a X b Y c` of the listed operators in the same way.
pub fn bracket_alike(one: [Level], other: [Level], listed: [Text]) -> Bool {
  claim result
    == every x in listed, y in listed { goes_first(one, x, y) == goes_first(other, x, y) }

  listed.all(x => listed.all(y => bracket(one, [x, y]) == bracket(other, [x, y])))
}

// ## Why fitting changes no grouping

spec fn occupied(table_levels: [Level]) -> [Level] {
  table_levels.filter(level => not level.symbols.is_empty())
}

proof fn empty_levels_settle_nothing(table_levels: [Level], a: Text, b: Text) {
  require table_levels.size <= Size.max_items()
  claim goes_first(occupied(table_levels), a, b) == goes_first(table_levels, a, b)

  if table_levels.size > 0 {
    (first, rest) = (table_levels[0], table_levels[1..])
    empty_levels_settle_nothing(rest, a, b)
  }
}
