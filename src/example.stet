// Operators and expressions for a new inventor to start from. It has no readings, since those have
// to be real people's.
import calls
import server/backend { Tx }
import ../share/symbols { Symbol }
import ./access
import ./expressions
import ./operators { Meaning }
import ./state { State }

const example_operators: List<(Symbol, Meaning)> = [
  ("+", "add"),
  ("-", "subtract"),
  ("*", "multiply"),
  ("^", "raise to a power"),
  ("==", "is equal to"),
  ("and", "both are true"),
  ("or", "either is true"),
  ("..", "the range between"),
  ("??", "or else, if it's missing"),
  ("|>", "pipe into a function"),
]

const example_expressions: List<Text> = [
  "a + b * c",
  "total - tax - tip",
  "2 ^ 3 ^ n",
  "1 .. n + 1",
  "count ?? 0 + 1",
  "ready or late and paid",
  "name ?? fallback |> upper",
  "x + 1 |> double == 8",
  "size == 0 or cached ?? false",
  "1 .. n * 2 |> sum - 1",
]

export mutation load(edit db: State, edit tx: Tx) {
  access.check_inventor(tx)
  if db.operators.size() > 0 {
    fail calls.invalid("The example is only for a language that has no operators yet.")
  }

  for (symbol, meaning) in example_operators { operators.add(edit db, edit tx, symbol, meaning) }
  for text in example_expressions { _ = expressions.post(edit db, edit tx, text) }
}
