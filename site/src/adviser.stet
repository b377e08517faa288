// The editor's buttons that make the one change which helps a table most, or find the best table.
import icons { Icon }
import worker
import ../../share/poll { Poll, score }
import ../../share/precedence { Level }
import ../../share/search { Finding, find_best }
import ../../share/suggestion { suggest }
import ../../src/standings { Standings }
import ./brackets { Words }

// What the adviser last found, with all that it depends on, so that it's shown only while it's
// true.
type Remark =
  | improved(text: Text, before: List<Level>, after: List<Level>)
  | no_move(tried: List<Level>, against: List<Poll>)
  | searched(verdict: Text?, before: List<Level>, after: Situation)

// `polls` has only the expressions that count.
data Situation { levels: List<Level>, symbols: List<Text>, polls: List<Poll> }

// The arrangement that a search is under way for. The search stops as soon as that changes.
var searching_from: List<Level>? = none

// A form calls this as it saves, so that no answer lands in a draft that's finished.
pub fn stop_search() { @searching_from = none }

pub view Adviser(table_levels: List<Level>, standings: Standings, on.change: List<Level>) {
  var remark: Remark? = none
  live situation = Situation {
    levels: table_levels,
    symbols: standings.symbols,
    polls: standings.polls.filter(poll => poll.counts()),
  }

  // No other saved table scores lower than the first.
  live leaders = standings.entries[..min(1, standings.entries.size)].map(it => it.details.levels)

  fn improve() {
    polls = standings.polls
    better = suggest(table_levels, polls) else {
      @remark = Remark.no_move(table_levels, polls)
      return
    }

    gain = score(table_levels, polls) - score(better.levels, polls)
    text = "{better.advice}, for {gain.with_noun("fewer surprise", "fewer surprises")}."
    @remark = Remark.improved(text, table_levels, better.levels)
    on.change(better.levels)
  }

  // This is a task because an action wouldn't see the parameters change while it waits.
  task search {
    run while @searching_from == table_levels

    // allow(stops-itself): This runs only once the task is over.
    on_exit(() => stop_search())
    (start, rivals) = (@situation, @leaders)
    answer =
      await worker.run(() => find_best(start.levels, rivals, start.polls, start.symbols, :full))

    // A move that was made just now may not have reached `table_levels` yet.
    await next_draw()
    if table_levels != start.levels { return }

    // Starting over for each new reading might never end, so it catches up here, where nothing else
    // can arrive. That also serves if the worker couldn't be loaded.
    if answer is some(found) and @situation == start and @leaders == rivals {
      show(found)
    } else {
      others = @leaders + if answer is some(stale) { [stale.levels] } else { [] }
      show(find_best(table_levels, others, @situation.polls, @situation.symbols, :hurried))
    }
  }

  fn show(found: Finding) {
    after = Situation { ..@situation, levels: found.levels }
    @remark = Remark.searched(found.verdict(), table_levels, after)
    if found.levels != table_levels { on.change(found.levels) }
  }

  task drop_stale_verdict {
    restart on @situation

    if @remark is some(:searched(_, before, after)) and after != @situation {
      @remark = Remark.searched(none, before, after)
    }
  }

  <div class="adviser">
    <div class="row">
      <button type="button" on.click={improve()}>
        <Icon name={icons.wand_sparkles}/>"Improve it"
      </button>
      <button type="button" aria-busy={search.running} on.click={@searching_from = table_levels}>
        <Icon name={icons.search}/>"Find the best table"
      </button>
    </div>
    <small role="status">
      if search.running {
        "Searching…"
      } else if @remark is some(:improved(text, before, after)) and after == table_levels {
        <span><Words text={text}/></span>
        " "
        <button type="button" class="link" on.click={on.change(before)}>"Undo"</button>
      } else if @remark == Remark.no_move(table_levels, standings.polls) {
        "No single move would lower the score."
      } else if @remark is some(:searched(verdict, before, after))
          and after.levels == table_levels {
        if verdict is some(text) { <span>{text}</span> }
        if before != table_levels {
          " "
          <button type="button" class="link" on.click={on.change(before)}>"Undo"</button>
        }
      }
    </small>
  </div>
}
