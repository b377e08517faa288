// The language's operators. Everyone sees the list, and the inventor keeps it.
import calls { Edit }
import server/backend { Tx, User }
import ../share/symbols { Symbol, as_listed, max_listed_operators }
import ./access
import ./state { State }

pub type Meaning = state.Meaning

pub data Operator { key symbol: Text, meaning: Meaning, is_in_use: Bool }

pub fn in_order(db: State) -> List<Operator> {
  claim is_permutation(
    result.map(it => it.symbol),
    db.operators.entries().map(((symbol, _)) => symbol),
  )

  rows = db.operators.all().to_list().sorted_by(((_, saved)) => saved.position)
  rows.map(((symbol, saved)) => Operator {
    symbol,
    meaning: saved.meaning,
    is_in_use: db.is_in_use(symbol),
  })
}

export query list(_: User, db: State) -> List<Operator> { in_order(db) }

export mutation add(edit db: State, edit tx: Tx, symbol: Symbol, meaning: Meaning) {
  access.check_inventor(tx)
  if as_listed(symbol, db.operators.all().keys()) is not none {
    fail calls.invalid("{symbol} is already on the list.", field: "symbol")
  }

  if db.operators.size() >= max_listed_operators {
    fail calls.invalid("A language can have up to {max_listed_operators} operators.")
  }

  last_position = db.operators.all().map(row => row.value().position).max() else 0
  db.operators.insert(symbol, state.Operator { meaning, position: last_position + 1 })
}

export mutation reword(
  edit db: State,
  edit tx: Tx,
  symbol: Text,
  meaning: Edit<Meaning>,
) -> Meaning {
  access.check_inventor(tx)
  var saved = db.operators.get(symbol) else fail calls.not_found("That operator has been removed.")
  saved.meaning = meaning.over(saved.meaning)
  db.operators.put(symbol, saved)
  saved.meaning
}

export mutation remove(edit db: State, edit tx: Tx, symbol: Text) {
  access.check_inventor(tx)
  if db.is_in_use(symbol) {
    fail calls.invalid("An expression uses {symbol}, so it has to stay.")
  }

  db.operators.remove(symbol)
}
