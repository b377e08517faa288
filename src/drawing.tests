// Where things land on the screen, which reading a page's text back can't tell. These need layout,
// so they run in Chromium.
import calls { Edit }
import test_tabs { BrowserTab, css }
import server/scenarios
import ./account { joined }
import ./main { play }
import ./operators
import ./scenes/steps {
  give_reading, inventor_of, inventor_of_arithmetic, leftward, posted, proposed,
}

with scenarios

fn runs_left_to_right(tab: BrowserTab, selector: Str) -> Bool {
  edges = tab.bounding_boxes(css(selector)).map(box => box.x)
  for i in 1..edges.size {
    if edges[i - 1] >= edges[i] { return false }
  }

  edges.size > 1
}

test "a Hebrew operator stays between its two values" with test_tabs {
  play(() => {
    inventor = inventor_of_arithmetic()
    inventor.send(Server.operators.add("וגם", "both"))
    _ = posted(inventor, "1 וגם 2 - 3")
    expect runs_left_to_right(joined("ann").open_tab("/"), ".next b")
  })
}

// Every bracket, operator and value in the line of code that `selector` matches.
fn pieces_of(selector: Str) -> Text { "{selector} :is(i, b, bdi)" }

test "every screen draws an expression in the order that it was written" with test_tabs {
  set_time_limit(2m)
  (x, y, z) = each(("x", "y", "z"), ("א", "ב", "ג"), ("س", "١", "ع"))
  word = each("and", "וגם")
  play(() => {
    (inventor, ann) = (inventor_of_arithmetic(), joined("ann"))
    inventor.send(Server.operators.add(word, "both"))
    id = posted(inventor, "{x} {word} {y} - {z} * 2")
    table_id = proposed(ann, "Flat", "right {word} + - * ^")
    tab = ann.open_tab("/")
    expect runs_left_to_right(tab, pieces_of(".next"))

    tab.visit("/expressions/{id}")
    for inner in ["{x} {word} {y}", "({x} {word} {y}) - {z}"] {
      tab.click("Bracket {inner}")
      expect runs_left_to_right(tab, pieces_of(".stage"))
    }

    tab.click("Make it final")
    for (address, line) in [
      ("/expressions/{id}", "h1"),
      ("/expressions/{id}", ".mine h2"),
      ("/expressions", "tbody tr"),
      ("/tables", "tbody tr"),
      ("/tables/{table_id}", "tbody tr"),
    ] {
      tab.visit(address)
      expect runs_left_to_right(tab, pieces_of(line))
    }
  })
}

// Between two right-to-left words, `<` would also be mirrored into `>`.
test "every list of operators is drawn in its own order, even with Hebrew words in it"
    with test_tabs {
  play(() => {
    (inventor, ann) = (inventor_of_arithmetic(), joined("ann"))
    _ = proposed(ann, "Early", "left + - * ^")
    for symbol in ["וגם", "<", "או"] { inventor.send(Server.operators.add(symbol, "something")) }
    tab = inventor.open_tab("/tables")
    expect runs_left_to_right(tab, pieces_of(each(".in-line", ".unplaced")))
    tab.visit("/expressions")
    expect runs_left_to_right(tab, pieces_of(".post"))
  })
}

test "one person's longest names don't push anyone's screen off a phone" with test_tabs {
  play(() => {
    (inventor, ann) = (inventor_of_arithmetic(), joined("ann"))
    _ = ann.send(Server.account.rename(Edit.of("ann", "W".repeat(100))))
    id = posted(inventor, "a + b * c")
    table_id = proposed(ann, "W".repeat(40), "left + - * ^")
    for reader in [ann, copy inventor] { give_reading(reader, id, leftward) }
    tab = inventor.open_tab("/")
    tab.resize(390, 800)
    for address in [
      "/",
      "/tables",
      "/tables/{table_id}",
      "/propose",
      "/expressions/{id}",
      "/people",
    ] {
      tab.visit(address)
      expect not tab.overflows_horizontally(css("html"))
    }
  })
}

test "the guesses fit a phone at 24 operators, and keep their order" with test_tabs {
  play(() => {
    longest = List.filled_by(22, number => "WWWWWW{number.zero_pad(2)}")
    symbols = "וגם < {longest.join(" ")}"
    inventor = inventor_of(symbols)
    table_id = proposed(inventor, "Flat", "left {symbols}")
    tab = inventor.open_tab("/")
    tab.resize(390, 800)
    for address in ["/tables/{table_id}", "/propose"] {
      tab.visit(address)
      tab.click("This table guesses at 576 of 576 pairs")
      expect not tab.overflows_horizontally(css("html"))
      expect not tab.overflows_horizontally(css(".guesses .groups"))
      expect runs_left_to_right(tab, pieces_of(".groups > :first-child li:nth-child(2)"))
    }
  })
}
