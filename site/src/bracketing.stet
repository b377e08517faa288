// Where someone brackets an expression, by picking its operators in the order that they apply.
// Offering a list of groupings instead would suggest an answer.
import icons { Icon }
import ../../share/expression { Expression }
import ../../share/grouping { Grouping }
import ../../src/readings
import ./brackets { Bracketed, Part }

pub view Bracketing(id: Str, expression: Expression, children: view()) {
  var order: List<Size> = []
  live parts = grouping.parts_after(expression.operators.size, @order)

  // A reading that's on its way can't be called back, so its brackets have to stay on show.
  live is_saving = Server.readings.give.pending_for(id) is not none

  <section class="card bracketing" aria-label="Your reading" tabindex="-1">
    <p class="prompt" role="status">
      if @parts.size == 1 {
        "Is this how you read it?"
      } else if @order.is_empty() {
        "Which operator applies first? Pick it."
      } else {
        "And which applies next?"
      }
    </p>
    <div class="stage">
      if @parts is [whole] {
        <Bracketed expression={expression} grouping={whole}/>
      } else {
        <Parts expression={expression} parts={@parts} on.pick={@order.push(value)}/>
      }
    </div>
    <div class="row">
      <button disabled={@order.is_empty() or @is_saving} on.click={_ = @order.pop()}>
        <Icon name={icons.undo_2}/>
        "Undo"
      </button>
      <button
        class="primary"
        disabled={@parts.size > 1}
        autofocus={@parts.size == 1}
        on.click={if @parts is [whole] { await Server.readings.give(id, whole) }}
      >
        <Icon name={icons.lock}/>
        "Make it final"
      </button>
    </div>
    <p class="muted">children()</p>
  </section>
}

// The parts so far, with a button for each operator that's still between two of them.
view Parts(expression: Expression, parts: List<Grouping>, on.pick: Size) {
  <code class="parts">
    for i, part in parts key i {
      first = parts[..i].sum(earlier => earlier.size() + 1)
      <span><Part expression={expression} grouping={part} first={first}/></span>
      if parts.get(i + 1) is some(next) {
        at = first + part.size()
        <button
          class="plain pick"
          aria-label="Bracket {Grouping.pair(part, next).text(expression, first)}"
          on.click={on.pick(at)}
        >
          {expression.operators[at]}
        </button>
      }
    }
  </code>
}
