// How many pairs of operators a table guesses at, and which, with a way to settle each one.
import browser
import ../../share/expression { Expression }
import ../../share/guesses { guesses }
import ../../share/plain_pairs { plain_pair, plain_values }
import ../../share/poll { Poll }
import ../../share/precedence { Level }
import ./brackets { Unbracketed }
import ./pair_links { link_to_ask, link_to_read }

// Up to this many can be taken in at a glance.
const few_guesses = 25

pub view GuessList(
  table_levels: List<Level>,
  polls: List<Poll>,
  symbols: List<Text>,
  may_post: Bool,
) {
  var is_open = false
  live rows = guesses(table_levels, polls, symbols)
  live count = @rows.sum(row => row.size)

  <div class="card guesses">
    if @count == 0 {
      <p class="figure">"This table makes no guesses"</p>
    } else {
      // A press before the page's script has come opens it without a click, and is heard as a
      // toggle.
      <details
        open={@is_open}
        on.toggle={
          @is_open = browser.event_of(event.handle)?.as<ToggleEvent>()?.new_state == "open"
        }
      >
        <summary
          class="figure"
          on.click={
            event.prevent_default()
            @is_open = not @is_open
          }
        >
          "This table guesses at {@count} of {symbols.size * symbols.size} pairs"
        </summary>
        if @is_open {
          <Groups rows={@rows} polls={polls} symbols={symbols} may_post={may_post}/>
        }
      </details>
    }
  </div>
}

// `rows` has the second operators that go with each of `symbols`.
view Groups(rows: List<List<Text>>, polls: List<Poll>, symbols: List<Text>, may_post: Bool) {
  var picked = ""
  live shown = if symbols.has(@picked) { @picked } else { "" }
  live posted = earliest_posts(polls)
  live values = plain_values(symbols)

  <div class="stack">
    <p class="muted">
      "Nothing that you've read settles these. Another table could bracket any one of them the other way, and still agree with this one on all that you've read."
    </p>
    if rows.sum(row => row.size) > few_guesses or not @shown.is_empty() {
      <label>
        "First operator"
        <select value={@shown} on.change={@picked = value}>
          <option value="">"Any"</option>
          for at, first in symbols key first {
            <option value={first}>"{first} ({rows[at].size})"</option>
          }
        </select>
      </label>
    }
    <div class="groups" role="group" aria-label="Guesses" tabindex="0">
      for at, first in symbols key first {
        if @shown == first or (@shown.is_empty() and not rows[at].is_empty()) {
          <div>
            <h3>
              <code class="symbol">{first}</code>
              " "
              <small class="muted">
                "comes first in {rows[at].size.with_noun("guess", "guesses")}"
              </small>
            </h3>
            <ul>
              for second in rows[at] {
                <li>
                  <Guess
                    plain={plain_pair(first, second, @values)}
                    poll_id={@posted.get((first, second))}
                    may_post={may_post}
                  />
                </li>
              }
            </ul>
          </div>
        }
      }
    </div>
  </div>
}

// The id of the first expression that has just these two operators. The polls come oldest first.
fn earliest_posts(polls: [Poll]) -> Map<(Text, Text), Text> {
  var found = Map<(Text, Text), Text>()
  for poll in reverse polls {
    if poll.expression.operators is [first, second] { found[(first, second)] = poll.id }
  }

  found
}

view Guess(plain: Expression, poll_id: Text?, may_post: Bool) {
  if poll_id is some(id) {
    link = link_to_read(plain, id)
    <a class="guess posted" href={link.address} aria-label={link.label}>
      <Unbracketed expression={plain}/>
      <small>"Read"</small>
    </a>
  } else if may_post {
    link = link_to_ask(plain)
    <a class="guess" href={link.address} aria-label={link.label}>
      <Unbracketed expression={plain}/>
      <small>"Ask"</small>
    </a>
  } else {
    <span class="guess"><Unbracketed expression={plain}/></span>
  }
}
