// Every proposed table, with the one that surprises the fewest readers first.
import ../../src/standings { Entry }
import ./comparison { Comparison, Contender }
import ./layout { Shell }
import ./ranking { PartialScoreNote, Ranking }

view TablesScreen() at "/tables" in Shell {
  live all = await Server.standings.all()

  <title>"Tables"</title>
  <header>
    <hgroup>
      <h1>"Tables"</h1>
      <p>"A table's score is the number of readings that differ from it, so the lowest leads."</p>
    </hgroup>
    <a class="button primary" href="/propose">"Propose a table"</a>
  </header>
  if not @all.entries.is_empty() { <PartialScoreNote polls={@all.polls}/> }
  <Ranking standings={@all} limit={@all.entries.size}/>
  if not @all.entries.is_empty() {
    <section class="stack">
      <h2>"Side by side"</h2>
      <Comparison polls={@all.polls} contenders={@all.entries.map(as_contender)}/>
    </section>
  }
}

fn as_contender(entry: Entry) -> Contender {
  Contender { id: entry.id, title: entry.details.title, levels: entry.details.levels }
}
