// A grid of every pair of operators, which shows where readers agree and what nobody has been
// asked.
import fields
import icons { Icon }
import extra/data_table
import widgets/tooltips
import ../../share/expression { Expression }
import ../../share/grouping { Grouping }
import ../../share/pairs { Contest, contests }
import ../../share/plain_pairs { plain_pair, plain_values }
import ../../share/poll { Poll }
import ./figures { percent }
import ./pair_links { link_to_ask, link_to_read }

data Row { symbol: Text }

Row is fields.Fields

pub view PairMap(symbols: List<Text>, polls: List<Poll>, may_post: Bool) {
  live found = contests(polls)
  live values = plain_values(symbols)
  live rows = symbols.map(symbol => Row { symbol })
  live table = data_table.table(@rows, row => row.symbol, columns(symbols))

  <section class="stack">
    <h2>"Who gets the value in the middle?"</h2>
    <p class="muted">
      "A row is the operator on the left of a value, and a column is the one on its right. Each square says which of them was given it more often, in the expressions that you've read."
    </p>
    <p class="coverage">
      "Expressions cover {@found.size} of the {(symbols.size * symbols.size).with_noun("pair", "pairs")}."
      if may_post { " Pick an empty square to ask about another." }
    </p>
    <data_table.Table
      table={@table}
      label="Pairs of operators"
      cards={false}
      class="pairs pin-first"
    >
      view cell(row, field) {
        if field.to_int() is some(column) and symbols.get(column) is some(right) {
          <Square
            plain={plain_pair(row.symbol, right, @values)}
            contest={@found.get((row.symbol, right))}
            may_post={may_post}
          />
        } else {
          <code class="symbol">{row.symbol}</code>
        }
      }
    </data_table.Table>
    <tooltips.Tooltips/>
  </section>
}

// A square's column is named by its operator's position.
fn columns(symbols: [Text]) -> List<data_table.Column> {
  var shown: List<data_table.Column> = [data_table.column("symbol", "Left", sortable: false)]
  for i, symbol in symbols {
    shown.push(data_table.column("{i}", symbol, has_data: false))
  }

  shown
}

// The groupings in which the operator on the left, or the one on the right, takes the middle value.
const left_wins: Grouping = :pair(:pair(:value, :value), :value)
const right_wins: Grouping = :pair(:value, :pair(:value, :value))

view Square(plain: Expression, contest: Contest?, may_post: Bool) {
  if contest is some(asked) and asked.left + asked.right > 0 {
    story = "{left_wins.text(plain)}: {asked.left}, and {right_wins.text(plain)}: {asked.right}"
    <a
      class="square"
      class.left={asked.left > asked.right}
      class.right={asked.left < asked.right}
      href="/expressions/{asked.poll_id}"
      data-tip={story}
      aria-label={story}
    >
      {verdict(asked)}
    </a>
  } else if contest is some(asked) {
    link = link_to_read(plain, asked.poll_id)
    <a
      class="square"
      href={link.address}
      data-tip="Hidden until you've read it"
      aria-label={link.label}
    >
      <Icon name={icons.eye_off}/>
    </a>
  } else if may_post {
    link = link_to_ask(plain)
    <a class="square unasked" href={link.address} data-tip={link.label} aria-label={link.label}>
      <Icon name={icons.plus}/>
    </a>
  } else {
    <span class="square unasked"><span class="sr-only">"Not asked"</span></span>
  }
}

fn verdict(contest: Contest) -> Text {
  total = contest.left + contest.right
  if contest.left > contest.right { return "left {percent(contest.left, total)}%" }
  if contest.left < contest.right { return "right {percent(contest.right, total)}%" }
  "split"
}
