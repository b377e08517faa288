import test_tabs { css }
import server/scenarios { TestClient }
import ./account { joined }
import ./main { play }
import ./operators
import ./people { invited }
import ./scenes/old_data { play_on, returning, twice_posted_data }
import ./scenes/steps {
  give_reading, inventor_of, inventor_of_arithmetic, leftward, posted, rightward,
}

with scenarios

test "the inventor posts and removes expressions, and a contributor's list follows" with test_tabs {
  play(() => {
    tab = inventor_of_arithmetic().open_tab("/expressions")
    ann = joined("ann").open_tab("/expressions")
    expect ann.is_visible("No expressions have been posted yet.")
    for typed in ["x^y^z", "a + b*c"] {
      tab.type("New expression", typed)
      tab.click("Post")
    }

    texts = css("tbody td:first-child")
    expect scenarios.becomes_true(15s, () => ann.texts(texts) == ["x ^ y ^ z", "a + b * c"])
    expect not ann.is_visible("Post") and not ann.is_visible("Remove a + b * c")
    tab.click("Remove x ^ y ^ z")
    expect scenarios.becomes_true(15s, () => ann.texts(texts) == ["a + b * c"])
  })
}

test "someone who's looking at an expression is told when it's removed, and can't read it"
    with test_tabs {
  play(() => {
    (inventor, bo) = (inventor_of("+ *"), joined("bo"))
    id = posted(inventor, "p + q + r")
    tab = bo.open_tab("/expressions/{id}")
    expect tab.is_visible("Bracket p + q")
    inventor.send(Server.expressions.remove(id))
    removed = "That expression has been removed."
    expect scenarios.becomes_true(15s, () => tab.texts(css("h1")) == [removed])
    expect give_reading(bo, id, leftward) fails e and e.message == removed
  })
}

test "a mistaken or repeated expression is explained, and what was typed stays" with test_tabs {
  play(() => {
    inventor = inventor_of_arithmetic()
    _ = posted(inventor, "a + b * c")
    tab = inventor.open_tab("/expressions")
    tab.type("New expression", "a / b * c")
    tab.click("Post")
    expect tab.is_visible("“/” isn't one of the language's operators.")
    expect tab.value("New expression") == "a / b * c"
    tab.type("New expression", "a+b*c")
    tab.click("Post")
    expect tab.is_visible("That expression has already been posted.")
  })
}

// The same expression, with `é` as one character and as `e` and an accent.
const composed = "\u{e9} + p * q"
const decomposed = "e\u{301} + p * q"

const already_posted = "That expression has already been posted."

test "an expression can't be posted again with its accents encoded another way" {
  play(() => {
    inventor = inventor_of("+ *")
    (first, second) = each((composed, decomposed), (decomposed, composed))
    _ = posted(inventor, first)
    expect posted(inventor, second) fails e and e.message == already_posted
    _ = posted(inventor, "e + p * q")
    expect inventor.send(Server.expressions.list()).map(it => it.expression.text())
      == [Text(first), "e + p * q"]
  })
}

// Unicode counts the spellings in a row as the same word. The rows differ, however alike they look.
const spellings: List<List<Text>> = [
  ["\u{e9}", "e\u{301}"],
  ["\u{c5}", "A\u{30a}", "\u{212b}"],
  ["\u{1ead}", "a\u{323}\u{302}", "a\u{302}\u{323}"],
  ["\u{d55c}", "\u{1112}\u{1161}\u{11ab}"],
  ["\u{c9}"],
  ["fi"],
  ["\u{fb01}"],
]

type Row = Int where 0 <= it <= 6
data Word { row: Row, spelling: u8 }

fn Word.text(self) -> Text { spellings[@row][Int(@spelling) % spellings[@row].size] }

test "a word is the same word however it's encoded, as a value and as an operator" (
  one: Word,
  other: Word,
) {
  play(() => {
    inventor = inventor_of("+ *")
    is_same = one.row == other.row
    _ = posted(inventor, "{one.text()} + p * q")
    expect is_refused(inventor, "{other.text()} + p * q", already_posted) == is_same

    inventor.send(Server.operators.add(one.text(), "something"))
    _ = posted(inventor, "x {one.text()} y * z")
    expect is_refused(inventor, "x {other.text()} y * z", already_posted) == is_same
    expect is_refused(inventor, "x + y * {other.text()}", "Put a value before") == is_same
    listing = inventor.post_call(Server.operators.add(other.text(), "something"))
    expect (listing.status() >= 400) == is_same
  })
}

fn is_refused(inventor: TestClient, text: Str, reason: Str) -> Bool {
  _ = posted(inventor, text) catch e { return e.message.starts_with(reason) }
  false
}

test "older data that has an expression in two encodings keeps both, with their readings" {
  play_on(twice_posted_data, () => {
    inventor = returning("inventor")
    expect posted(inventor, each(composed, decomposed)) fails e and e.message == already_posted
    _ = posted(inventor, "a \u{f6} b o\u{308} c")
    polls = inventor.send(Server.expressions.list())
    expect polls[..2].map(it => (it.expression.text(), it.mine))
      == [(Text(composed), some(leftward)), (Text(decomposed), some(rightward))]
    expect polls[2].expression.operators == ["\u{f6}", "o\u{308}"]
  })
}

test "only the inventor can post or remove an expression" {
  play(() => {
    id = posted(inventor_of_arithmetic(), "a + b * c")
    for other in [joined("ann"), invited("mo", :moderator).0] {
      expect other.send(Server.expressions.post("a - b - c")) fails e and e.kind is :forbidden
      expect other.send(Server.expressions.remove(id)) fails e and e.kind is :forbidden
    }
  })
}

test "a language has up to 300 expressions, of a modest length" {
  play(() => {
    inventor = inventor_of_arithmetic()
    expect posted(inventor, "a + b * c".pad_end(1_001)) fails e and e.message == "That's too long."
    for number in 1..=300 { _ = posted(inventor, "a + b * {number}") }
    expect posted(inventor, "a + b * c") fails e
      and e.message == "A language can have up to 300 expressions."
  })
}

test "the list of expressions shows your own readings, and agreement only where you've read"
    with test_tabs {
  play(() => {
    (inventor, ann, bo) = (inventor_of_arithmetic(), joined("ann"), joined("bo"))
    (sum, power) = (posted(inventor, "a + b * c"), posted(inventor, "a ^ b ^ c"))
    _ = posted(inventor, "a - b - c")
    give_reading(inventor, sum, leftward)
    for reader in [ann, bo] {
      for id in [copy sum, copy power] { give_reading(reader, id, rightward) }
    }

    tab = inventor.open_tab("/expressions")
    expect tab.is_visible("You've read 1 of 3.")
    expect tab.texts(css("td:nth-child(2)")) == ["(a + b) * c", "Not read yet", "Not read yet"]
    expect tab.texts(css("td:nth-child(3)")) == ["3", "2", "0"]
    expect tab.texts(css("td:nth-child(4)")) == ["67%", "Hidden", "Hidden"]
    expect tab.is_visible("Remove a - b - c") and not tab.is_visible("Remove a ^ b ^ c")
    tab.click("Read the next one")
    expect tab.address() == "/expressions/{power}"
  })
}

test "the list of expressions can be searched for an operator" with test_tabs {
  play(() => {
    inventor = inventor_of_arithmetic()
    for text in ["a + b * c", "a ^ b ^ c", "a * b - c"] { _ = posted(inventor, text) }
    tab = inventor.open_tab("/expressions")
    tab.type("Search", "*")
    scenarios.wait(1s)
    expect tab.texts(css("tbody td:first-child")) == ["a + b * c", "a * b - c"]
  })
}
