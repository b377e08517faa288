// One table: its levels, its score, and where that score comes from.
import calls
import router
import extra/code_view
import widgets/dialog
import ../../share/levels { fitted }
import ../../share/poll { counted }
import ../../share/precedence { Level }
import ../../src/account
import ../../src/proposals { Shown }
import ../../src/standings { Entry, Part }
import ./comparison { Comparison, Contender }
import ./guess_list { GuessList }
import ./ladder { Ladder, UnplacedNote }
import ./layout { Shell }
import ./ranking { PartialScoreNote, Score }

view TableScreen(id: Text) at "/tables/{id}" in Shell {
  live sent = await Server.standings.with_split(id)
  live is_inventor = await Server.account.is_inventor()
  live all = @sent.standings
  live total = counted(@all.polls)

  entry = @all.entries.first_where(it => it.id == id) else return
  details = entry.details

  <title>{details.title}</title>
  <header>
    <hgroup>
      <h1>{details.title}</h1>
      <p>
        "Proposed by {entry.author}"
        if @total > 0 { " · Place {entry.place} of {@all.entries.size}" }
      </p>
    </hgroup>
    <div class="row">
      if entry.may_withdraw { <WithdrawButton entry={entry}/> }
      <a class="button" href="/propose?from={id}">"Start from this"</a>
      if entry.may_revise {
        <a class="button primary" href="/tables/{id}/revise">"Revise"</a>
      }
    </div>
  </header>
  <PartialScoreNote polls={@all.polls}/>
  <div class="beside">
    <div class="card stack">
      <Score score={entry.score} total={@total}/>
      if @sent.split is some(split) {
        <div class="score-parts">
          <p>"Score when saved: {in_words(split.when_saved)}"</p>
          <p>"Score on later readings: {in_words(split.later)}"</p>
        </div>
      }
      if not details.reason.is_blank() { <blockquote>{details.reason}</blockquote> }
      <Ladder table_levels={fitted(details.levels, @all.symbols)}/>
      <UnplacedNote table_levels={details.levels} symbols={@all.symbols}/>
      <details>
        <summary>"As declarations for Bison"</summary>
        <code_view.Code text={as_bison(fitted(details.levels, @all.symbols))} line_numbers={false}/>
      </details>
    </div>
    <div class="stack">
      <GuessList
        table_levels={details.levels}
        polls={@all.polls}
        symbols={@all.symbols}
        may_post={@is_inventor}
      />
      <h2>"Where it surprises people"</h2>
      <Comparison
        polls={@all.polls.sorted_by(
          poll => (not poll.counts(), -poll.surprised_by(details.levels))
        )}
        contenders={[Contender { id, title: "This table", levels: details.levels }]}
      />
    </div>
  </div>
}

fn in_words(part: Part) -> Text {
  if part.total == 0 { "no readings" } else { "{part.score} of {part.total}" }
}

view WithdrawButton(entry: Entry) {
  live decision = calls.deciding_on(Shown { id: entry.id, details: entry.details })

  <button
    class="ghost"
    on.click={
      question = "Withdraw “{entry.details.title}”?"
      if await dialog.confirm(
        question,
        detail: "This can't be undone.",
        accept: "Withdraw it",
        is_destructive: true,
      ) {
        await Server.proposals.withdraw(@decision.seen)
        router.replace("/tables")
      }
    }
  >
    "Withdraw"
  </button>
}

// Bison takes the loosest level first.
fn as_bison(table_levels: [Level]) -> Text {
  lines = table_levels.reversed().map(level => {
    tokens = level.symbols.map(symbol => `"` + symbol.replace(`\`, `\\`) + `"`)
    "%{level.side.name} {tokens.join(" ")}"
  })

  lines.join("\n")
}

expect as_bison([
  Level { symbols: ["^"], side: :right },
  Level { symbols: ["+", `\`], side: :left },
]).lines() == [`%left "+" "\\"`, `%right "^"`]
