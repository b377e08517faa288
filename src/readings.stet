// Giving a reading of an expression, and then seeing everyone else's.
import calls
import server/backend { Tx, User }
import server/private_rows { Private }
import ../share/expression { Expression }
import ../share/grouping { Grouping }
import ../share/precedence { bracket }
import ./access
import ./account
import ./operators { Operator }
import ./state { Reading, State }

pub data TableLink { key id: Text, title: Text }

// The people who read an expression in the same way, and the tables that do. It may have only one
// or the other.
pub data Camp {
  grouping: Grouping,
  names: List<Text> = [],
  is_mine: Bool = false,
  tables: List<TableLink> = [],
}

// `camps` is empty until the user has given their reading, and then has the largest first.
pub data Detail {
  expression: Expression,
  glossary: List<Operator>,
  posted_at: Moment,
  reader_count: Int,
  camps: List<Camp>,
  next_unread: Text?,
}

export query of_expression(user: User, db: State, id: Text) -> Detail {
  posted = access.expression(db, id)
  Detail {
    expression: posted.expression,
    glossary: operators.in_order(db).filter(it => posted.expression.operators.has(it.symbol)),
    posted_at: posted.at,
    reader_count: db.readings.count_under(id),
    camps: camps(db, user, id, posted.expression),
    next_unread: next_unread(db, user, id),
  }
}

fn camps(db: State, user: User, id: Str, posted: Expression) -> List<Camp> {
  readings = access.readings(db, user, id) else return []
  var found = List<Camp>()
  for (reader_id, grouping) in readings {
    edit camp = camp_for(edit found, grouping)
    camp.names.push(account.name_of(db, reader_id))
    if reader_id == user.id { camp.is_mine = true }
  }

  for (table_id, proposal) in db.proposals.all().to_list() {
    edit camp = camp_for(edit found, bracket(proposal.levels, posted.operators))
    camp.tables.push(TableLink { id: table_id, title: proposal.title })
  }

  found.sorted_by(camp => -camp.names.size)
}

fn camp_for(edit found: List<Camp>, grouping: Grouping) -> edit Camp {
  at = found.find_where(camp => camp.grouping == grouping) else found.size
  if at == found.size { found.push(Camp { grouping }) }
  found[at]
}

// Goes on from the expression `id`, and round to the start, so that one that was skipped comes
// back.
fn next_unread(db: State, user: User, id: Text) -> Text? {
  others = db.expressions.all().after(id).keys() + db.expressions.all().before(id).keys()
  others.first_where(other => not db.readings.has((other, user.id)))
}

export mutation give(edit db: State, edit tx: Tx, id: Text, grouping: Grouping) {
  posted = access.expression(db, id)
  if db.readings.has((id, tx.user_id)) {
    fail calls.invalid("You've already given your reading of this expression, and it's final.")
  }

  if not grouping.fits(posted.expression) {
    fail calls.invalid("Those brackets don't fit this expression.")
  }

  db.readings.insert((id, tx.user_id), Private(id, Reading { grouping }))
}
