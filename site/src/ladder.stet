// Draws a table's levels.
import ../../share/levels { fitted, unplaced }
import ../../share/precedence { Level }
import ./brackets { Words }

pub view Ladder(table_levels: List<Level>) {
  <div class="ladder">
    <small class="muted">"Binds tightest"</small>
    <ol>
      for i, level in table_levels key i {
        <li>
          <div class="row">
            for symbol in level.symbols { <code class="symbol">{symbol}</code> }
          </div>
          <small class="muted">"from the {level.side.name}"</small>
        </li>
      }
    </ol>
    <small class="muted">"Binds loosest"</small>
  </div>
}

// The whole table on one line, as in `^ › * › + -`.
pub view LevelsInLine(table_levels: List<Level>, symbols: List<Text>) {
  <p class="in-line">
    for i, level in fitted(table_levels, symbols) key i {
      if i > 0 {
        <span class="muted" role="img" aria-label="tighter than">" › "</span>
      }
      <span class="level">
        <code><Words text={level.symbols.join(" ")}/></code>
        if level.side is :right { <small>" right"</small> }
      </span>
    }
  </p>
}

pub view UnplacedNote(table_levels: List<Level>, symbols: List<Text>) {
  live missing = unplaced(table_levels, symbols)

  if not @missing.is_empty() {
    <p class="unplaced warning">
      "Not placed yet, so loosest and from the left: "
      <code><Words text={@missing.join(" ")}/></code>
    </p>
  }
}
