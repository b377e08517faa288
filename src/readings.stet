// Giving a reading of an expression, and then seeing everyone else's.
import calls
import server/backend { Tx, User }
import server/private_rows { Private }
import ../share/expression { Expression }
import ../share/grouping { Grouping }
import ../share/precedence { bracket }
import ./access
import ./account
import ./meaning { has_read, is_later, own_reading, reading_in, saved_readings }
import ./operators { Operator }
import ./state { Posted, Reading, State }

pub data TableLink { key id: Text, title: Text }

// The people who read an expression in the same way, and the tables that do. It may have only one
// or the other.
pub data Camp { grouping: Grouping, names: List<Text>, is_mine: Bool, tables: List<TableLink> }

// `camps` is empty until the user has given their reading, and then has the largest first.
pub data Detail {
  expression: Expression,
  glossary: List<Operator>,
  posted_at: Moment,
  reader_count: Int,
  camps: List<Camp>,
  next_unread: Text?,
}

export query of_expression(user: User, db: State, id: Text) -> Detail {
  claim succeeds == (db.expressions.row(id) is not none)
  claim if succeeds {
    db.expressions.row(id)?.expression == result.expression
      and result.reader_count == db.readings.count_in(:under(id))
      and are_the_camps(result.camps, db, user.id, id, result.expression)
  }

  detail_of(db, user, id, access.expression(db, id))
}

fn detail_of(db: State, user: User, id: Text, posted: Posted) -> Detail {
  Detail {
    expression: posted.expression,
    glossary: operators.in_order(db).filter(it => posted.expression.operators.has(it.symbol)),
    posted_at: posted.at,
    reader_count: db.readings.count_under(id),
    camps: camps(db, user, id, posted.expression),
    next_unread: next_unread(db, user, id),
  }
}

// The camps are made of every saved reading, and of the grouping that each saved table gives.
spec fn are_the_camps(found: [Camp], db: State, user_id: Str, id: Str, posted: Expression) -> Bool {
  if not has_read(db, user_id, id) { return found.is_empty() }
  readers = saved_readings(db, id)
    .map(((reader_id, given)) => (db.names.row(reader_id) else "", given.grouping))
  tables = db.proposals.entries().map(((table_id, saved)) => {
    (TableLink { id: table_id, title: saved.title }, bracket(saved.levels, posted.operators))
  })

  mine = own_reading(db, user_id, id)

  // The second half says that even their order comes from these alone, which secrecy.stet needs.
  are_gathered(found, readers, tables, mine) and found == gathered(readers, tables, mine)
}

fn camps(db: State, user: User, id: Str, posted: Expression) -> List<Camp> {
  claim are_the_camps(result, db, user.id, id, posted)

  readings = access.readings(db, user, id) else return []
  mine = copy readings.first_where(((reader_id, _)) => reader_id == user.id)?.1.grouping
  prove mine == own_reading(db, user.id, id)
  readers = readings.map(((reader_id, given)) => (account.name_of(db, reader_id), given.grouping))
  tables = db.proposals.all().to_list().map(((table_id, saved)) => {
    (TableLink { id: table_id, title: saved.title }, bracket(saved.levels, posted.operators))
  })

  gathered(readers, tables, mine)
}

// Each reader and each table is in the one camp that has its grouping.
spec fn are_gathered(
  found: [Camp],
  readers: [(Text, Grouping)],
  tables: [(TableLink, Grouping)],
  mine: Grouping?,
) -> Bool {
  opaque
  found.all_distinct(camp => camp.grouping)
    and readers.all(it => found.any(camp => camp.grouping == it.1))
    and tables.all(it => found.any(camp => camp.grouping == it.1))
    and every camp in found {
      camp.is_mine == (mine == camp.grouping)
        and camp.names == readers.filter(it => it.1 == camp.grouping).map(it => it.0)
        and camp.tables == tables.filter(it => it.1 == camp.grouping).map(it => it.0)
    }
}

fn gathered(
  readers: [(Text, Grouping)],
  tables: [(TableLink, Grouping)],
  mine: Grouping?,
) -> List<Camp> {
  claim are_gathered(result, readers, tables, mine)

  groupings = distinct(readers.map(it => it.1) + tables.map(it => it.1))
  found = groupings.map(grouping => Camp {
    grouping,
    names: readers.filter(it => it.1 == grouping).map(it => it.0),
    is_mine: mine == grouping,
    tables: tables.filter(it => it.1 == grouping).map(it => it.0),
  })

  // The camps are right before they're sorted, and sorting only reorders them.
  prove every grouping in groupings { found.any(camp => camp.grouping == grouping) }
  found.sorted_by(camp => -camp.names.size)
}

fn distinct(groupings: [Grouping]) -> List<Grouping> {
  claim result.all_distinct(it => it)
  claim every grouping: Grouping { result.has(grouping) == groupings.has(grouping) }

  var found = List<Grouping>()
  for grouping in groupings {
    if not found.has(grouping) { found.push(grouping) }
  }

  found
}

// Goes on from the expression `id`, and round to the start, so that one that was skipped comes
// back.
fn next_unread(db: State, user: User, id: Text) -> Text? {
  others = db.expressions.all().after(id).keys() + db.expressions.all().before(id).keys()
  others.first_where(other => not db.readings.has((other, user.id)))
}

export mutation give(edit db: State, edit tx: Tx, id: Text, grouping: Grouping) {
  spec is_first = not has_read(old db, old tx.user_id, id)
  claim succeeds
    == (is_first
      and (old db).expressions.row(id) is some(asked)
      and grouping.fits(asked.expression))
  claim if succeeds { own_reading(db, tx.user_id, id) == grouping }

  // It's later than every table that there is.
  claim if succeeds and (old db).is_valid() {
    db.readings.row((id, tx.user_id)) is some(given) and every table_id: Text {
      if db.proposals.row(table_id)?.saved_after is some(saved_after) {
        is_later(reading_in(given), saved_after)
      }
    }
  }

  posted = access.expression(db, id)
  if db.readings.has((id, tx.user_id)) {
    fail calls.invalid("You've already given your reading of this expression, and it's final.")
  }

  if not grouping.fits(posted.expression) {
    fail calls.invalid("Those brackets don't fit this expression.")
  }

  reading = Reading { grouping, number: db.readings.size() + 1 }
  db.readings.insert((id, tx.user_id), Private(id, reading))
}
