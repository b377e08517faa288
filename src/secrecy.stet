// Proves that no reply or refusal depends on a reading that its caller may not see. Nothing calls
// this code. main.stet claims that only the queries named here open any readings.
import server/backend { Tx, User }
import server/private_rows { Private }
import ../share/grouping { Grouping }
import ../share/precedence { Level }
import ./expressions
import ./meaning { has_read, open_readings, own_reading, part_score, part_total, saved_rows }
import ./operators
import ./readings
import ./standings
import ./state { Reading, State }

// If the user hasn't read the expression `id`, then changing how or when anyone else read it makes
// no difference to what they're sent, whatever their role and whichever id they've `asked` about.
pub fn hidden_reading_changes_no_reply(
  edit db: State,
  user: User,
  asked: Text,
  id: Text,
  reader_id: Text,
  reading: Reading,
) -> ProofOnly<Bool> fails nothing {
  claim result

  if db.readings.has((id, user.id)) or not db.readings.has((id, reader_id)) {
    return proof_only(true)
  }

  before = copy db
  db.readings.put((id, reader_id), Private(id, reading))
  lists = lists_agree(before, db, user)
  details = details_agree(before, db, user, asked)
  ranking = standings_agree(before, db, user, asked)
  splits = splits_agree(before, db, user, asked)
  proof_only(lists and details and ranking and splits)
}

// Whether two states differ only in how people read expressions that the user hasn't read.
spec fn look_alike(one: State, other: State, user_id: Str) -> Bool {
  identical(other, State { ..one, readings: other.readings }) and every id: Text {
    one.readings.count_in(:under(id)) == other.readings.count_in(:under(id))
      and own_reading(one, user_id, id) == own_reading(other, user_id, id)
      and (not has_read(one, user_id, id) or identical(saved_rows(one, id), saved_rows(other, id)))
  }
}

fn lists_agree(one: State, other: State, user: User) -> ProofOnly<Bool> fails nothing {
  proved require look_alike(one, other, user.id)
  claim result

  first = outcome(() => expressions.list(user, one))
  second = outcome(() => expressions.list(user, other))
  proof_only(identical(first, second))
}

fn details_agree(one: State, other: State, user: User, id: Text) -> ProofOnly<Bool> fails nothing {
  proved require look_alike(one, other, user.id)
  claim result

  (listed, other_listed) = (operators.in_order(one), operators.in_order(other))
  prove identical(listed, other_listed)
  prove identical(one.expressions.row(id), other.expressions.row(id))
  first = outcome(() => readings.of_expression(user, one, id))
  second = outcome(() => readings.of_expression(user, other, id))
  if first is :replied(x) and second is :replied(y) {
    prove identical(x.posted_at, y.posted_at) by { unfold readings.of_expression }
    prove identical(x.next_unread, y.next_unread) by { unfold readings.of_expression }
  }

  proof_only(identical(first, second))
}

fn standings_agree(one: State, other: State, user: User, id: Text) -> ProofOnly<Bool>
    fails nothing {
  proved require look_alike(one, other, user.id)
  claim result

  (polls, other_polls) = (expressions.polls(one, user), expressions.polls(other, user))
  (listed, other_listed) = (operators.in_order(one), operators.in_order(other))
  prove identical(polls, other_polls)
  prove identical(listed, other_listed)
  first =
    (outcome(() => standings.all(user, one)), outcome(() => standings.including(user, one, id)))
  second =
    (outcome(() => standings.all(user, other)), outcome(() => standings.including(user, other, id)))
  proof_only(identical(first, second))
}

fn splits_agree(one: State, other: State, user: User, id: Text) -> ProofOnly<Bool> fails nothing {
  proved require look_alike(one, other, user.id)
  claim result

  (polls, other_polls) = (expressions.polls(one, user), expressions.polls(other, user))
  (listed, other_listed) = (operators.in_order(one), operators.in_order(other))
  prove identical(polls, other_polls)
  prove identical(listed, other_listed)
  prove every asked: Text {
    open_readings(one, user.id, asked) == open_readings(other, user.id, asked)
  }

  prove every levels: List<Level>, saved_after: Int, later: Bool {
    part_score(one, user.id, levels, saved_after, later)
        == part_score(other, user.id, levels, saved_after, later)
      and part_total(one, user.id, saved_after, later)
        == part_total(other, user.id, saved_after, later)
  }

  prove identical(one.proposals.row(id), other.proposals.row(id))
  first = outcome(() => standings.with_split(user, one, id))
  second = outcome(() => standings.with_split(user, other, id))
  if first is :replied(x) and second is :replied(y) {
    prove identical(x.split, y.split)
    prove identical(x.standings, y.standings) by { unfold standings.with_split }
  }

  proof_only(identical(first, second))
}

// The two mutations that look at the table of readings.
pub type Write = give(Grouping) | remove_expression

// Whether one of them is refused, and in what words, doesn't depend on a hidden reading either.
pub fn refusals_agree(
  edit one: State,
  edit other: State,
  edit tx: Tx,
  edit same_tx: Tx,
  id: Text,
  write: Write,
) -> ProofOnly<Bool> fails nothing {
  proved require look_alike(one, other, tx.user_id) and identical(tx, same_tx)
  claim result

  if write is :give(grouping) {
    first = outcome(() => readings.give(edit one, edit tx, id, grouping))
    second = outcome(() => readings.give(edit other, edit same_tx, id, grouping))
    return proof_only(identical(first, second))
  }

  first = outcome(() => expressions.remove(edit one, edit tx, id))
  second = outcome(() => expressions.remove(edit other, edit same_tx, id))
  proof_only(identical(first, second))
}

type Outcome<T, E> = replied(T) | refused(E)

fn outcome<T, E>(call: fn() -> T fails E) -> Outcome<T, E> {
  :replied(call() catch refusal { return :refused(refusal) })
}
