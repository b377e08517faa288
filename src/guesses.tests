import test_tabs { BrowserTab, css }
import server/scenarios { TestClient, becomes_true }
import ./account { joined }
import ./expressions
import ./main { play }
import ./operators
import ./people { invited }
import ./scenes/steps { give_reading, inventor_of, leftward, posted, proposed, rightward }

with scenarios

data Language { inventor: TestClient, ann: TestClient, table_id: Text }

// The inventor and Ann have both read `a + b * c` and `a * b ^ c`, and Ann has a table.
fn two_expressions_read() -> Language {
  (inventor, ann) = (inventor_of("+ * ^"), joined("ann"))
  for text in ["a + b * c", "a * b ^ c"] {
    id = posted(inventor, text)
    give_reading(ann, id, rightward)
    give_reading(inventor, id, leftward)
  }

  Language { inventor, ann, table_id: proposed(ann, "School", "right ^; left *; left +") }
}

fn figure(tab: BrowserTab) -> Text { tab.texts(css(".guesses .figure")).join("") }

fn open_guesses(tab: BrowserTab) { tab.click(css(".guesses summary")) }

fn shown_guesses(tab: BrowserTab) -> List<Text> { tab.texts(css(".guess code")) }

test "a table's screen and both editors show its guesses, by what the viewer has read"
    with test_tabs {
  play(() => {
    Language { ann, table_id, .. } = two_expressions_read()
    expect figure(joined("bo").open_tab("/tables/{table_id}"))
      == "This table guesses at 9 of 9 pairs"
    tab = ann.open_tab(
      each("/tables/{table_id}", "/tables/{table_id}/revise", "/propose?from={table_id}")
    )
    expect figure(tab) == "This table guesses at 6 of 9 pairs" and shown_guesses(tab).is_empty()
    open_guesses(tab)
    expect shown_guesses(tab)
      == ["a + b + c", "a * b + c", "a * b * c", "a ^ b + c", "a ^ b * c", "a ^ b ^ c"]
  })
}

test "a guess links to its earliest expression, and goes once that's read" with test_tabs {
  play(() => {
    Language { inventor, ann, table_id } = two_expressions_read()
    tab = ann.open_tab("/tables/{table_id}")
    open_guesses(tab)
    for text in ["x * y + z + 1", "x + y + z + 1"] { _ = posted(inventor, text) }
    id = posted(inventor, "x * y + z")
    _ = posted(inventor, "a * b + c")
    expect becomes_true(15s, () => tab.texts(css("a.guess code")) == ["a * b + c"])
    expect tab.attribute("Read a * b + c", "href") == "/expressions/{id}"
    expect figure(tab) == "This table guesses at 6 of 9 pairs"

    give_reading(ann, id, each(leftward, rightward))
    expect becomes_true(15s, () => figure(tab) == "This table guesses at 4 of 9 pairs")
    expect shown_guesses(tab) == ["a + b + c", "a * b * c", "a ^ b * c", "a ^ b ^ c"]
    inventor.send(Server.operators.add("??", "or else"))
    expect becomes_true(15s, () => figure(tab) == "This table guesses at 11 of 16 pairs")
  })
}

test "only the inventor is offered to ask about a guess, and only if it isn't posted"
    with test_tabs {
  play(() => {
    Language { inventor, ann, table_id } = two_expressions_read()
    _ = posted(inventor, "x * y + z")
    own_id = proposed(inventor, "Mine", "right ^; left *; left +")
    address = each("/tables/{table_id}", "/propose?from={table_id}", "/tables/{own_id}/revise")

    // The moderator has read none of the three that are posted.
    for (other, unread) in [(ann, 1), (invited("mo", :moderator).0, 3)] {
      theirs = other.open_tab(address.replace("{own_id}/revise", table_id))
      open_guesses(theirs)
      expect theirs.texts(css("a.guess small")) == List.filled(unread, Text("Read"))
    }

    tab = inventor.open_tab(address)
    open_guesses(tab)
    expect tab.texts(css("a.guess small")) == ["Ask", "Read", "Ask", "Ask", "Ask", "Ask"]
    tab.click("Ask about a + b + c")
    expect tab.value("New expression") == "a + b + c"
  })
}

test "the number of guesses follows each move in the editor" with test_tabs {
  play(() => {
    Language { ann, table_id, .. } = two_expressions_read()
    tab = ann.open_tab("/propose?from={table_id}")
    open_guesses(tab)

    // With * tightest, the two expressions no longer say whether + or ^ goes first.
    tab.click("Tighten level 2")
    expect figure(tab) == "This table guesses at 7 of 9 pairs"
    expect shown_guesses(tab).has("a + b ^ c")
  })
}

test "the leading table and another each list their own guesses" with test_tabs {
  play(() => {
    (inventor, ann) = (inventor_of("+ * ^"), joined("ann"))
    for text in ["a + b * c", "a * b ^ c"] { give_reading(ann, posted(inventor, text), rightward) }
    _ = proposed(ann, "School", "left ^; left *; left +")
    _ = proposed(ann, "Star", "left *; left ^; left +")
    tab = ann.open_tab("/tables")
    expect tab.texts(css(".leading h3")) == ["School"]
    for (title, count) in [("School", 6), ("Star", 7)] {
      tab.visit("/tables")
      tab.click(title)
      expect figure(tab) == "This table guesses at {count} of 9 pairs"
      open_guesses(tab)
      expect shown_guesses(tab).has("a + b ^ c") == (title == "Star")
    }
  })
}

test "a table that the counted expressions settle makes no guesses" with test_tabs {
  play(() => {
    (inventor, ann) = (inventor_of("-"), joined("ann"))
    give_reading(ann, posted(inventor, "a - b - c"), leftward)
    table_id = proposed(ann, "Mine", each("left -", "right -"))
    tab = ann.open_tab(each("/tables/{table_id}", "/propose"))
    expect figure(tab) == "This table makes no guesses"
  })
}

test "many guesses can be narrowed to one first operator, until that's removed" with test_tabs {
  play(() => {
    inventor = inventor_of("+ - * ^ ?? and")
    tab = inventor.open_tab("/propose")
    open_guesses(tab)
    tab.type("First operator", "??")
    expect shown_guesses(tab) == ["+", "-", "*", "^", "??", "and"].map(it => "a ?? b {it} c")

    // There are now too few to need narrowing, but the choice stays while it hides any.
    inventor.send(Server.operators.remove("and"))
    expect becomes_true(15s, () => shown_guesses(tab).size == 5)
      and tab.is_visible("First operator")
    inventor.send(Server.operators.remove("??"))
    expect becomes_true(15s, () => shown_guesses(tab).size == 16)
  })
}

// Presses "Ask about …" on the map of pairs or in the editor's guesses, and posts what's filled in.
fn ask_and_post(inventor: TestClient, is_on_map: Bool, pair: Str) {
  tab = inventor.open_tab(if is_on_map { "/operators" } else { "/propose" })
  if not is_on_map { open_guesses(tab) }
  tab.click("Ask about {pair}")
  expect tab.value("New expression") == pair
  tab.click("Post")
  expect inventor.send(Server.expressions.list()).last()?.expression.text() == pair
  tab.close()
}

test "what Ask fills in has no operator for a value, and is accepted" with test_tabs {
  play(() => {
    (symbols, pair) = each(
      ("+ * c", "a * b + d"),
      ("+ * c", "a c b c d"),
      ("a b c d e f g h i j k l m n o p q r s t u v w x", "y a z b A"),
      ("+ *", "a * b + c"),
    )

    ask_and_post(inventor_of(symbols), is_on_map: each(true, false), pair)
  })
}

test "a posted value can still be listed, and pairs are then written without it" with test_tabs {
  play(() => {
    Language { inventor, table_id, .. } = two_expressions_read()
    _ = posted(inventor, "x * y + z")
    inventor.send(Server.operators.add("b", "something"))
    tab = inventor.open_tab("/operators")
    expect tab.is_visible("(a + c) * d: 1, and a + (c * d): 1") and tab.is_visible("Read a * c + d")
    tab.visit("/tables/{table_id}")
    open_guesses(tab)
    expect tab.is_visible("Read a * c + d") and shown_guesses(tab).first() == "a + c + d"
  })
}

const odd_symbols: List<Text> = ["a", "b", "c", "d", "A", "and", "+", "&", "#", "%", ".", "é"]

type Odd = Int where 0 <= it < 12
type Listed = List<Odd> where 1 <= it.size <= 6

test "whatever the operators are, Ask posts the pair that it was pressed for" (
  listed: Listed,
  first: u8,
  second: u8,
  is_on_map: Bool,
) with test_tabs {
  play(() => {
    symbols = Set.of(listed).map(at => odd_symbols[at])
    (row, column) = (Int(first) % symbols.size, Int(second) % symbols.size)
    inventor = inventor_of(symbols.join(" "))
    tab = inventor.open_tab(if is_on_map { "/operators" } else { "/propose" })
    if is_on_map {
      tab.click(css(".pairs tbody tr:nth-child({row + 1}) > :nth-child({column + 2}) a"))
    } else {
      open_guesses(tab)
      tab.click(css(".groups > div:nth-child({row + 1}) li:nth-child({column + 1}) a"))
    }

    tab.click("Post")
    expect inventor.send(Server.expressions.list()).map(it => it.expression.operators)
      == [[symbols[row], symbols[column]].list()]
  })
}
