// Proposing a table, revising it and withdrawing it.
import calls { Edit, Seen }
import json { Json }
import server/backend { Tx }
import ../share/levels { Levels, bracket_alike, is_placed, places_just }
import ../share/precedence { goes_first }
import ./access
import ./meaning { is_later, reading_in }
import ./state { Proposal, Reason, State, Title }

pub data Details { title: Title, reason: Reason, levels: Levels }

// The page stores these on the device.
pub Details is Json

// A table as someone saw it when they chose to withdraw it.
pub data Shown { id: Text, details: Details }

const max_per_author = 10

pub fn details_of(saved: Proposal) -> Details {
  Details { title: saved.title, reason: saved.reason, levels: saved.levels }
}

export mutation propose(edit db: State, edit tx: Tx, details: Details) -> Text {
  claim if succeeds { is_saved_as(db, result, details) }
  claim if succeeds and (old db).is_valid() { has_no_later_readings(db, result) }

  if db.proposals.count_by(it => it.author, tx.user_id) >= max_per_author {
    fail calls.invalid("You can have up to {max_per_author} tables. Revise or withdraw one.")
  }

  id = tx.new_id()
  db.proposals.insert(id, checked(db, tx, details))
  id
}

export mutation revise(edit db: State, edit tx: Tx, id: Text, change: Edit<Details>) -> Details {
  claim if succeeds { is_saved_as(db, id, result) }
  claim if succeeds {
    (old db).proposals.row(id) is some(was) and result == change.over(details_of(was))
  }

  claim if succeeds and (old db).is_valid() and (old db).proposals.row(id) is some(was) {
    is_afresh = any x: Text, y: Text {
      db.operators.row(x) is not none
        and db.operators.row(y) is not none
        and goes_first(was.levels, x, y) != goes_first(result.levels, x, y)
    }

    if is_afresh {
      has_no_later_readings(db, id)
    } else {
      db.proposals.row(id)?.saved_after == was.saved_after
    }
  }

  earlier = access.proposal(db, tx, id, :revise)
  details = change.over(details_of(earlier))
  var revised = checked(db, tx, details)
  if bracket_alike(earlier.levels, revised.levels, db.operators.all().keys()) {
    revised.saved_after = earlier.saved_after
  }

  db.proposals.put(id, revised)
  details
}

// It's saved just as it was sent, and places the listed operators and no others.
spec fn is_saved_as(db: State, id: Str, details: Details) -> Bool {
  db.proposals.row(id) is some(saved)
    and (saved.title, saved.reason, saved.levels) == (details.title, details.reason, details.levels)
    and every symbol: Text {
      is_placed(saved.levels, symbol) == (db.operators.row(symbol) is not none)
    }
}

spec fn has_no_later_readings(db: State, id: Str) -> Bool {
  db.proposals.row(id)?.saved_after is some(saved_after) and every key: (Text, Text) {
    if db.readings.row(key) is some(given) { not is_later(reading_in(given), saved_after) }
  }
}

fn checked(db: State, tx: Tx, details: Details) -> Proposal {
  Details { title, reason, levels } = details
  if not places_just(levels, db.operators.all().keys()) {
    fail calls.invalid(
      "The language's operators have changed. Check where each one goes, and save again."
    )
  }

  if levels.is_empty() {
    fail calls.invalid("There are no operators to put in order yet.")
  }

  Proposal { author_id: tx.user_id, title, reason, levels, saved_after: db.readings.size() }
}

export mutation withdraw(edit db: State, edit tx: Tx, seen: Seen<Shown>) {
  id = seen.value.id
  saved = access.proposal(db, tx, id, :withdraw)
  seen.check_unchanged(Shown { id, details: details_of(saved) })
  db.proposals.remove(id)
}
