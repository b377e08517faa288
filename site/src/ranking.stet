// The tables in order, and what their scores count.
import icons { Icon }
import ../../share/poll { Poll, counted }
import ../../src/standings { Entry, Standings }
import ./figures { Bar }
import ./ladder { LevelsInLine, UnplacedNote }

pub view Ranking(standings: Standings, limit: Size) {
  live total = counted(standings.polls)
  live is_tied = standings.entries.count(entry => entry.place == 1) > 1

  if standings.entries.is_empty() { <p class="empty">"Nobody has proposed a table yet."</p> }
  <ol class="ranking">
    for entry in standings.entries[..min(limit, standings.entries.size)] {
      <RankedTable entry={entry} symbols={standings.symbols} total={@total} is_tied={@is_tied}/>
    }
  </ol>
}

// With no readings to count, every table would tie for first, so none gets a place.
view RankedTable(entry: Entry, symbols: List<Text>, total: Int, is_tied: Bool) {
  live is_leading = total > 0 and entry.place == 1

  <li class="card" class.leading={@is_leading}>
    <span class="place">
      if total > 0 { "{entry.place}" } else { "–" }
    </span>
    <div class="about">
      <div class="row">
        <h3><a href="/tables/{entry.id}">{entry.details.title}</a></h3>
        <small class="muted">"by {entry.author}"</small>
        if @is_leading {
          <span class="badge success">
            if is_tied { "Tied for fewest surprises" } else { "Fewest surprises" }
          </span>
        }
      </div>
      <LevelsInLine table_levels={entry.details.levels} symbols={symbols}/>
      <UnplacedNote table_levels={entry.details.levels} symbols={symbols}/>
    </div>
    <Score score={entry.score} total={total}/>
  </li>
}

pub view Score(score: Int, total: Int) {
  <div class="score">
    if total == 0 {
      <p class="muted">"No score yet"</p>
    } else {
      <p>
        <strong>"{score}"</strong>
        " of {total.with_noun("reading", "readings")} "
        if score == 1 { "differs" } else { "differ" }
      </p>
      <Bar part={score} whole={total} is_warm={true}/>
    }
  </div>
}

// Says which readings the scores on this screen leave out, if any.
pub view PartialScoreNote(polls: List<Poll>) {
  live hidden = polls.filter(poll => not poll.counts() and poll.reader_count > 0)

  if @hidden.first() is some(next) {
    <div class="partial">
      <Icon name={icons.eye_off}/>
      <p>
        <strong>"These scores are partial."</strong>
        " They leave out {@hidden.sum(poll => poll.reader_count).with_noun("reading", "readings")}"
        " of {@hidden.size.with_noun("expression", "expressions")} that you haven't read yet."
      </p>
      <a class="button small" href="/expressions/{next.id}">"Read on"</a>
    </div>
  }
}
