// Finding one change to a table that would surprise fewer readers. Taking suggestions until there
// are none left often gives a very good table, but not always the best.
import ./arranging { moved }
import ./levels { placed }
import ./poll { Poll, score }
import ./precedence { Level, level_of }

// `advice` says in words how `levels` differs from the table that it was suggested for, and
// `distance` is how many slots its operators move, in all.
pub data Suggestion { advice: Text, levels: List<Level>, distance: Int = 0 }

pub fn suggest(table_levels: [Level], polls: [Poll]) -> Suggestion? {
  claim if result is some(found) { score(found.levels, polls) < score(table_levels, polls) }

  var options = flips(table_levels)
  for symbol in placed(table_levels) {
    // A move changes only the expressions that have that operator, so the rest needn't be scored.
    affected = polls.filter(poll => poll.expression.operators.has(symbol))
    if best_of(moves(table_levels, symbol), affected) is some(move) { options.push(move) }
  }

  options.append(swaps(table_levels))
  best = try best_of(options, polls)
  if score(best.levels, polls) < score(table_levels, polls) { best } else { none }
}

// Of two that score alike, the shorter move upsets less of what no expression has tested.
fn best_of(options: [Suggestion], polls: [Poll]) -> Suggestion? {
  options.min_by(option => (score(option.levels, polls), option.distance))
}

fn flips(table_levels: [Level]) -> List<Suggestion> {
  List.filled_by(table_levels.size, at => {
    var changed = table_levels.list()
    changed[at].side = if changed[at].side is :left { :right } else { :left }
    advice = "Grouped {changed[at].symbols.join(" ")} from the {changed[at].side.name}"
    Suggestion { advice, levels: changed }
  })
}

// Each level changes places with the one above it, as the editor's arrows do.
fn swaps(table_levels: [Level]) -> List<Suggestion> {
  var found = List<Suggestion>()
  for at in 1..table_levels.size {
    var changed = table_levels.list()
    changed.swap(at - 1, at)
    (raised, passed) = (table_levels[at].symbols, table_levels[at - 1].symbols)
    advice = "Moved {raised.join(" ")} to just above {passed.join(" ")}"
    found.push(Suggestion { advice, levels: changed, distance: 3 * raised.size })
  }

  found
}

fn moves(table_levels: [Level], symbol: Text) -> List<Suggestion> {
  start = 2 * level_of(table_levels, symbol) + 1
  List.filled_by(2 * table_levels.size + 1, slot => {
    changed = moved(table_levels, symbol, slot)
    advice = "Moved {symbol} {whereabouts(changed, symbol)}"
    Suggestion { advice, levels: changed, distance: (slot - start).abs() }
  })
}

fn whereabouts(table_levels: [Level], symbol: Text) -> Text {
  at = level_of(table_levels, symbol)
  neighbors = table_levels[at].symbols.filter(it => it != symbol)
  if not neighbors.is_empty() { return "to the level of {neighbors.join(" ")}" }
  if at == 0 { "to the top" } else { "to just below {table_levels[at - 1].symbols.join(" ")}" }
}
