// A table's levels, with operators to drag between them.
import icons { Icon }
import extra/sortable
import ../../share/arranging { moved, slots }
import ../../share/precedence { Level, Side }

pub view LevelBoard(table_levels: List<Level>, on.change: List<Level>) {
  live lists = slots(table_levels)
  live board = sortable.board(
    @lists,
    symbol => symbol,
    symbol => symbol,
    flow: :across,
    on.move: on.change(moved(table_levels, value.id, value.to.list, index: value.to.index)),
  )

  fn set_side(at: Size, side: Side) {
    var changed = copy table_levels
    changed[at].side = side
    on.change(changed)
  }

  fn swap(one: Size, other: Size) {
    var changed = copy table_levels
    changed.swap(one, other)
    on.change(changed)
  }

  <div class="board" class.holding={@board.holding is not none}>
    <small class="muted">"Binds tightest"</small>
    for slot in 0..@lists.size {
      at = slot / 2
      is_gap = slot % 2 == 0
      <div class={if is_gap { "gap" } else { "level" }}>
        <sortable.Column
          board={@board}
          index={slot}
          label={slot_name(slot, table_levels.size)}
          class="slot"
        >
          view row(symbol) { <code>{symbol}</code> }
        </sortable.Column>
        if not is_gap and table_levels.get(at) is some(level) {
          <SideChoice number={at + 1} side={level.side} on.choose={set_side(at, value)}/>
          <button
            type="button"
            class="ghost icon small"
            aria-label="Tighten level {at + 1}"
            disabled={at == 0}
            on.click={swap(at, at - 1)}
          >
            <Icon name={icons.arrow_up}/>
          </button>
          <button
            type="button"
            class="ghost icon small"
            aria-label="Loosen level {at + 1}"
            disabled={at + 1 == table_levels.size}
            on.click={swap(at, at + 1)}
          >
            <Icon name={icons.arrow_down}/>
          </button>
        }
      </div>
    }
    <small class="muted">"Binds loosest"</small>
  </div>
}

fn slot_name(slot: Int, level_count: Int) -> Text {
  if slot % 2 == 1 { return "Level {slot / 2 + 1}" }
  if slot == 2 * level_count {
    "A new last level"
  } else {
    "A new level above level {slot / 2 + 1}"
  }
}

view SideChoice(number: Int, side: Side, on.choose: Side) {
  <div class="segmented">
    for choice in Side.all {
      <button
        type="button"
        class="small"
        aria-label="Group level {number} from the {choice.name}"
        aria-pressed={choice == side}
        on.click={on.choose(choice)}
      >
        {choice.name}
      </button>
    }
  </div>
}
