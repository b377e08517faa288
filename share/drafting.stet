// What the editor's draft holds, and how that differs from the table on show.
//
// The table on show has just the listed operators, and it's what gets scored and saved. The draft
// holds only those that have been given a place, even if they've since been removed. The rest are
// shown on the extra level, which the next operator to be listed joins. So the two differ in where
// that operator goes: once the draft holds the extra level too, it gets a new level below.
//
// A revision mustn't part operators that its author hasn't, or it would be saved afresh. So it
// starts by holding just what was saved, and a move by hand adds as little as it can. A new table
// has no earlier score to lose, and holds all that's on show at the start and after each move. So
// does either kind when it takes the adviser's table, and when it's sent.
import ./levels { bracket_alike, extra_level, fitted, is_placed }
import ./precedence { Level, goes_first }

// `saved` is the table that's being revised, or none for a new one.
pub data Drafting { held: List<Level>, saved: List<Level>?, listed: List<Text> }

pub fn Drafting.shown(self) -> List<Level> {
  claim every symbol: Text { @listed.has(symbol) == is_placed(result, symbol) }
  claim if @saved is some(saved) and not is_rearranged(@held, saved, @listed) {
    bracket_alike(result, saved, @listed)
  } else {
    bracket_alike(result, @held, @listed)
  }

  as_held = fitted(@held, @listed)
  saved = @saved else return as_held
  if bracket_alike(as_held, saved, @listed) { return as_held }

  // If the two agree on all that the draft holds, as after a Save that was lost, then only changes
  // to the list of operators have set them apart.
  in_draft = @listed.filter(symbol => @held.any(level => level.symbols.has(symbol)))
  if bracket_alike(@held, saved, in_draft) { fitted(saved, @listed) } else { as_held }
}

spec fn is_rearranged(held: [Level], saved: [Level], listed: [Text]) -> Bool {
  any x in listed, y in listed {
    is_placed(held, x) and is_placed(held, y) and goes_first(held, x, y) != goes_first(saved, x, y)
  }
}

// What the draft should hold once its author has changed the table on show to `moved`, by hand.
pub fn Drafting.held_after(self, moved: [Level]) -> List<Level> {
  saved = @saved else return moved.list()
  last = moved.last() else return []

  // The last level is left out if it's as the saved table has it, or if it's on show just because
  // the draft lacks its operators, and the move hasn't touched it.
  is_left_alone = last == extra_level(saved, @listed)
    or (last == extra_level(@held, @listed) and last == @shown().last())
  (if is_left_alone { moved[..moved.size - 1] } else { moved }).list()
}
