// The editor's button that makes the one change which helps a table most.
import icons { Icon }
import ../../share/poll { Poll, score }
import ../../share/precedence { Level }
import ../../share/suggestion { suggest }
import ./brackets { Words }

// What the adviser last said, and the table that it left. That's only shown until the table
// changes.
data Remark { text: Text, before: List<Level>, after: List<Level> }

pub view Adviser(table_levels: List<Level>, polls: List<Poll>, on.change: List<Level>) {
  var remark: Remark? = none

  fn improve() {
    better = suggest(table_levels, polls) else {
      @remark = Remark {
        text: "No single move would lower the score.",
        before: table_levels,
        after: table_levels,
      }

      return
    }

    gain = score(table_levels, polls) - score(better.levels, polls)
    @remark = Remark {
      text: "{better.advice}, for {gain.with_noun("fewer surprise", "fewer surprises")}.",
      before: table_levels,
      after: better.levels,
    }

    on.change(better.levels)
  }

  <div class="adviser">
    <button type="button" on.click={improve()}>
      <Icon name={icons.wand_sparkles}/>"Improve it"
    </button>
    <small role="status">
      if @remark is some(said) and said.after == table_levels {
        <span><Words text={said.text}/></span>
        if said.before != said.after {
          " "
          <button type="button" class="link" on.click={on.change(said.before)}>"Undo"</button>
        }
      }
    </small>
  </div>
}
