// The calls that scenes set a language up with. People come from account.tests and people.tests.
import calls { Seen }
import server/scenarios { TestClient }
import ../../share/grouping { Grouping }
import ../../share/precedence { levels_from }
import ../account { signed_in }
import ../expressions
import ../operators
import ../proposals { Details, Shown }
import ../readings

// Signs the inventor in, and has them list + - * and ^.
pub fn inventor_of_arithmetic() -> TestClient {
  inventor = signed_in("admin")
  for (symbol, meaning) in [("+", "add"), ("-", "subtract"), ("*", "multiply"), ("^", "power")] {
    inventor.send(Server.operators.add(symbol, meaning))
  }

  inventor
}

// The same with other operators, which are given with spaces between them.
pub fn inventor_of(symbols: Str) -> TestClient {
  inventor = signed_in("admin")
  for symbol in symbols.words() { inventor.send(Server.operators.add(symbol, "something")) }
  inventor
}

pub fn posted(inventor: TestClient, text: Str) -> Text {
  inventor.send(Server.expressions.post(text))
}

// The two ways to read `a + b * c`.
pub const leftward: Grouping = :pair(:pair(:value, :value), :value)
pub const rightward: Grouping = :pair(:value, :pair(:value, :value))

pub fn give_reading(reader: TestClient, id: Str, grouping: Grouping) {
  reader.send(Server.readings.give(id, grouping))
}

// Those in `lefts` read it leftward, and then those in `rights` read it rightward.
pub fn posted_and_read(
  inventor: TestClient,
  text: Str,
  lefts: [TestClient],
  rights: [TestClient],
) -> Text {
  id = posted(inventor, text)
  for reader in lefts { give_reading(reader, id, leftward) }
  for reader in rights { give_reading(reader, id, rightward) }
  id
}

pub fn details(title: Str, table_text: Str) -> Details {
  Details { title, reason: "", levels: levels_from(table_text) }
}

pub fn proposed(author: TestClient, title: Str, table_text: Str) -> Text {
  author.send(Server.proposals.propose(details(title, table_text)))
}

pub fn withdraw_as(person: TestClient, id: Str, seen: Details) {
  person.send(Server.proposals.withdraw(Seen.of(Shown { id, details: seen })))
}
