// Moving an operator within a table. It can go to any *slot*: slot 1 is the first level, slot 3 is
// the second, and so on, and the even slots are the gaps around them, where it starts a new level.
import ./precedence { Level, level_of }

pub fn slots(table_levels: [Level]) -> List<List<Text>> {
  var found: List<List<Text>> = [[]]
  for level in table_levels {
    found.push(level.symbols)
    found.push([])
  }

  found
}

// `index` is how many of the slot's other operators come before it. A new level keeps the side that
// the operator had, and a level that's left empty goes.
pub fn moved(table_levels: [Level], symbol: Text, slot: Size, index: Size = 0) -> List<Level> {
  require slot <= 2 * table_levels.size

  side = table_levels.get(level_of(table_levels, symbol))?.side else :left
  var changed =
    table_levels.map(level => Level { ..level, symbols: level.symbols.filter(it => it != symbol) })
  if slot % 2 == 0 { changed.insert(slot / 2, Level { symbols: [], side }) }
  edit target = changed[slot / 2].symbols
  target.insert(min(index, target.size), symbol)
  changed.filter(level => not level.symbols.is_empty())
}
