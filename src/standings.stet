// The tables, in order of how few readers they surprise. A score counts only the readings that the
// user may see, since one that counted the rest would give them away.
import server/backend { User }
import ../share/grouping { Grouping }
import ../share/poll { Poll, score }
import ../share/precedence { Level, bracket }
import ./access
import ./account
import ./expressions
import ./meaning {
  part_score, part_total, parts_add_up, score_in, total_in, true_score, true_total,
}
import ./operators
import ./proposals { Details, details_of }
import ./state { Proposal, State }

pub data Entry {
  key id: Text,
  details: Details,
  author: Text,
  score: Int,
  place: Int = 0,
  may_revise: Bool,
  may_withdraw: Bool,
}

// The page explains the scores from the same polls that they were counted from.
pub data Standings { entries: List<Entry>, polls: List<Poll>, symbols: List<Text> }

// Of `total` readings, `score` differ from the table.
pub data Part { score: Int, total: Int }

// A table's score on the readings from before it was saved, and on those since.
pub data Split { when_saved: Part, later: Part }

// They're sent together, so that the parts on a screen always add up to the score beside them.
pub data TableStandings { standings: Standings, split: Split? }

export query all(user: User, db: State) -> Standings {
  claim succeeds and are_the_standings(result, db, user.id)

  standings_for(db, user)
}

// The same, for Revise, which needs no split but has to be refused once its table is withdrawn.
export query including(user: User, db: State, id: Text) -> Standings {
  claim succeeds == (db.proposals.row(id) is not none)
  claim if succeeds { are_the_standings(result, db, user.id) }

  _ = access.visible_proposal(db, id)
  standings_for(db, user)
}

// For a table's own screen. There's no split if it was saved before readings were numbered.
export query with_split(user: User, db: State, id: Text) -> TableStandings {
  claim succeeds == (db.proposals.row(id) is not none)
  claim if succeeds {
    are_the_standings(result.standings, db, user.id)
      and db.proposals.row(id) is some(saved)
      and is_the_split(result.split, db, user.id, saved)
  }

  saved = access.visible_proposal(db, id)
  TableStandings { standings: standings_for(db, user), split: split_of(db, user, saved) }
}

// Each saved table is listed once, with its saved levels, its true score and the place which that
// earns, from the lowest score.
spec fn are_the_standings(sent: Standings, db: State, user_id: Str) -> Bool {
  (entries, tables) = (sent.entries, db.proposals.entries())
  is_permutation(
    entries.map(it => (it.id, it.details.levels, it.score)),
    tables.map(((id, saved)) => (id, saved.levels, true_score(db, user_id, saved.levels))),
  )
    and (every i in 1..entries.size { entries[i - 1].score <= entries[i].score })
    and entries.all(
      it => it.place
        == 1 + tables.count(((_, other)) => true_score(db, user_id, other.levels) < it.score)
    )
    and expressions.are_the_polls(sent.polls, db, user_id)
    and is_permutation(sent.symbols, db.operators.entries().map(((symbol, _)) => symbol))
}

fn standings_for(db: State, user: User) -> Standings {
  claim are_the_standings(result, db, user.id)

  polls = expressions.polls(db, user)
  entries = db.proposals.all().to_list().map(((id, saved)) => entry_for(db, user, id, saved, polls))
  symbols = operators.in_order(db).map(operator => operator.symbol)
  Standings { entries: ranked(entries), polls, symbols }
}

fn entry_for(db: State, user: User, id: Str, saved: Proposal, polls: [Poll]) -> Entry {
  Entry {
    id,
    details: details_of(saved),
    author: account.name_of(db, saved.author_id),
    score: score(saved.levels, polls),
    may_revise: access.proposal_refusal(user.id, user.role, saved, :revise) is none,
    may_withdraw: access.proposal_refusal(user.id, user.role, saved, :withdraw) is none,
  }
}

// Tables that tie share a place, and stay in the order that they were proposed.
fn ranked(entries: [Entry]) -> List<Entry> {
  claim is_permutation(
    result.map(it => (it.id, it.details.levels, it.score)),
    entries.map(it => (it.id, it.details.levels, it.score)),
  )
  claim every i in 1..result.size { result[i - 1].score <= result[i].score }
  claim every entry in result {
    entry.place == 1 + entries.count(other => other.score < entry.score)
  }

  entries
    .sorted_by(entry => entry.score)
    .map(entry => Entry { ..entry, place: 1 + entries.count(other => other.score < entry.score) })
}

// Each part counts its own readings, and between them they count just what the score does.
spec fn is_the_split(sent: Split?, db: State, user_id: Str, saved: Proposal) -> Bool {
  saved_after = saved.saved_after else return sent is none
  Split { when_saved, later } = sent else return false
  when_saved.score == part_score(db, user_id, saved.levels, saved_after, later: false)
    and when_saved.total == part_total(db, user_id, saved_after, later: false)
    and later.score == part_score(db, user_id, saved.levels, saved_after, later: true)
    and later.total == part_total(db, user_id, saved_after, later: true)
    and when_saved.score + later.score == true_score(db, user_id, saved.levels)
    and when_saved.total + later.total == true_total(db, user_id)
}

fn split_of(db: State, user: User, saved: Proposal) -> Split? {
  claim is_the_split(result, db, user.id, saved)

  saved_after = try saved.saved_after
  proof parts_add_up(db, user.id, saved.levels, saved_after)
  Split {
    when_saved: part_of(db, user, saved.levels, saved_after, later: false),
    later: part_of(db, user, saved.levels, saved_after, later: true),
  }
}

fn part_of(db: State, user: User, levels: [Level], saved_after: Size, later: Bool) -> Part {
  claim result.score == part_score(db, user.id, levels, saved_after, later)
  claim result.total == part_total(db, user.id, saved_after, later)

  parts = db.expressions.all().to_list().map(((id, posted)) => {
    part_in(db, user, id, bracket(levels, posted.expression.operators), saved_after, later)
  })

  Part { score: parts.sum(it => it.score), total: parts.sum(it => it.total) }
}

// The same for one expression, which the table brackets as `given`.
fn part_in(
  db: State,
  user: User,
  id: Str,
  given: Grouping,
  saved_after: Size,
  later: Bool,
) -> Part {
  claim result.score == score_in(db, user.id, id, given, saved_after, later)
  claim result.total == total_in(db, user.id, id, saved_after, later)

  readings = (access.readings(db, user, id) else []).map(((_, reading)) => reading)
  counted = readings.filter(it => (it.number > saved_after) == later)
  Part { score: counted.count(it => it.grouping != given), total: counted.size }
}
