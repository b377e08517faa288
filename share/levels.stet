// Keeping a table in step with the language's operators, which can change after it's proposed.
import ./precedence { Level }

pub type Levels = List<Level>
  where is_well_formed(it), "Put each operator on just one level, and leave no level empty."

fn is_well_formed(table_levels: [Level]) -> Bool {
  claim result
    == (table_levels.flat_map(level => level.symbols).all_distinct(symbol => symbol)
      and table_levels.all(level => level.symbols.size > 0))

  symbols = placed(table_levels)
  Set.of(symbols).size == symbols.size and table_levels.all(level => not level.symbols.is_empty())
}

pub fn placed(table_levels: [Level]) -> List<Text> { table_levels.flat_map(level => level.symbols) }

pub fn unplaced(table_levels: [Level], listed: [Text]) -> List<Text> {
  symbols = placed(table_levels)
  listed.filter(symbol => not symbols.has(symbol))
}

pub fn places_just(table_levels: [Level], listed: [Text]) -> Bool {
  claim result == every symbol: Text { listed.has(symbol) == is_placed(table_levels, symbol) }

  unplaced(table_levels, listed).is_empty()
    and placed(table_levels).all(symbol => listed.has(symbol))
}

spec fn is_placed(table_levels: [Level], symbol: Text) -> Bool {
  table_levels.any(level => level.symbols.has(symbol))
}

// Returns the table as it now works: without the operators that have been removed, and with those
// that it doesn't place on a level of their own.
pub fn fitted(table_levels: [Level], listed: [Text]) -> List<Level> {
  var kept = table_levels.map(level => Level {
    ..level,
    symbols: level.symbols.filter(symbol => listed.has(symbol)),
  })

  kept.push(Level { symbols: unplaced(table_levels, listed), side: :left })
  kept.filter(level => not level.symbols.is_empty())
}
