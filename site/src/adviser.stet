// The editor's button that makes the one change which helps a table most.
import icons { Icon }
import ../../share/poll { Poll, score }
import ../../share/precedence { Level }
import ../../share/suggestion { suggest }
import ./brackets { Words }

// What the adviser last found, with all that it depends on, so that it's shown only while it's
// true.
type Remark =
  | improved(text: Text, before: List<Level>, after: List<Level>)
  | no_move(tried: List<Level>, against: List<Poll>)

pub view Adviser(table_levels: List<Level>, polls: List<Poll>, on.change: List<Level>) {
  var remark: Remark? = none

  fn improve() {
    better = suggest(table_levels, polls) else {
      @remark = Remark.no_move(table_levels, polls)
      return
    }

    gain = score(table_levels, polls) - score(better.levels, polls)
    text = "{better.advice}, for {gain.with_noun("fewer surprise", "fewer surprises")}."
    @remark = Remark.improved(text, table_levels, better.levels)
    on.change(better.levels)
  }

  <div class="adviser">
    <button type="button" on.click={improve()}>
      <Icon name={icons.wand_sparkles}/>"Improve it"
    </button>
    <small role="status">
      if @remark is some(:improved(text, before, after)) and after == table_levels {
        <span><Words text={text}/></span>
        " "
        <button type="button" class="link" on.click={on.change(before)}>"Undo"</button>
      } else if @remark == Remark.no_move(table_levels, polls) {
        "No single move would lower the score."
      }
    </small>
  </div>
}
