// Every proposed table, with the one that surprises the fewest readers first.
import ../../src/standings
import ./layout { Shell }
import ./ranking { PartialScoreNote, Ranking }

view TablesScreen() at "/tables" in Shell {
  live all = await Server.standings.all()

  <title>"Tables"</title>
  <header>
    <hgroup>
      <h1>"Tables"</h1>
      <p>"A table's score is the number of readings that differ from it, so the lowest leads."</p>
    </hgroup>
  </header>
  if not @all.entries.is_empty() { <PartialScoreNote polls={@all.polls}/> }
  <Ranking standings={@all} limit={@all.entries.size}/>
}
