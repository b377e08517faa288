import test_tabs { css }
import server/scenarios { anonymous }
import ./account { joined, signed_in }
import ./main { play }
import ./people { invited }
import ./scenes/steps { inventor_of_arithmetic, posted }
import ./scenes/stories { debate }

with scenarios

test "the inventor lists operators, and a contributor sees them in that order" with test_tabs {
  play(() => {
    (tab, ann) = (signed_in("admin").open_tab("/operators"), joined("ann").open_tab("/operators"))
    expect ann.is_visible("No operators have been listed yet.")
    for (symbol, meaning) in [("|>", "pipe"), ("+", "add"), ("and", "both")] {
      tab.type("Symbol", symbol)
      tab.type("What it does", meaning)
      tab.click("Add operator")
    }

    ann.reload()
    expect ann.texts(css(".operators .symbol")) == ["|>", "+", "and"]
    expect ann.texts(css(".operators .meaning")) == ["pipe", "add", "both"]
    expect not ann.is_visible("Add operator")
  })
}

test "a symbol that's taken or malformed is explained" with test_tabs {
  play(() => {
    inventor = signed_in("admin")
    inventor.send(Server.operators.add("+", "add"))
    tab = inventor.open_tab("/operators")
    tab.type("What it does", "join")
    tab.type("Symbol", "+")
    tab.click("Add operator")
    expect tab.is_visible("+ is already on the list.")
    tab.type("Symbol", "(+)")
    tab.click("Add operator")
    expect tab.has_text(css(".field-error"), "no spaces, brackets or quotes")
  })
}

test "only the inventor can change the operators, and a visitor can't see them" {
  play(() => {
    for other in [joined("ann"), invited("mo", :moderator).0] {
      expect other.send(Server.operators.add("+", "add")) fails e
        and e.message == "Only the language's inventor can do that."
      expect other.send(Server.operators.remove("+")) fails e and e.kind is :forbidden
      expect other.send(Server.operators.reword("+", Edit.of("add", "join"))) fails e
        and e.kind is :forbidden
    }

    expect anonymous().send(Server.operators.list()) fails e and e.kind is :signed_out
  })
}

test "a language has up to 24 operators" {
  play(() => {
    inventor = signed_in("admin")
    for number in 1..=24 {
      inventor.send(Server.operators.add("op{number}", "something"))
    }

    expect inventor.send(Server.operators.add("+", "add")) fails e
      and e.message == "A language can have up to 24 operators."
  })
}

test "the inventor rewords an operator, and removes one that isn't in use" with test_tabs {
  play(() => {
    inventor = inventor_of_arithmetic()
    _ = posted(inventor, "a - b - c")
    tab = inventor.open_tab("/operators")
    tab.click("Reword +")
    tab.type("What + does", "add or join")
    tab.click("Save")
    tab.click("Remove ^")
    tab.click("Remove")
    expect tab.texts(css(".operators .meaning")) == ["add or join", "subtract", "multiply"]

    expect not tab.is_visible("Remove -")
    expect inventor.send(Server.operators.remove("-")) fails e
      and e.message == "An expression uses -, so it has to stay."
  })
}

test "rewording doesn't undo a newer change, or bring back a removed operator" {
  play(() => {
    inventor = inventor_of_arithmetic()
    _ = inventor.send(Server.operators.reword("+", Edit.of("add", "plus")))
    expect inventor.send(Server.operators.reword("+", Edit.of("add", "sum"))) fails e
      and e.code == "changed_elsewhere"
    inventor.send(Server.operators.remove("+"))
    expect inventor.send(Server.operators.reword("+", Edit.of("plus", "sum"))) fails e
      and e.message == "That operator has been removed."
  })
}

test "the map of pairs shows how each pair was settled, but only where you've read" with test_tabs {
  play(() => {
    tab = debate().bo.open_tab("/operators")
    expect tab.is_visible("Expressions cover 3 of the 16 pairs.")
    expect tab.texts(css(".pairs tbody tr:nth-child(1) td:nth-child(4)")) == ["right 75%"]
    expect tab.texts(css(".pairs tbody tr:nth-child(2) td:nth-child(3)")) == ["left 75%"]
    expect tab.is_visible("(a + b) * c: 1, and a + (b * c): 3") and tab.is_visible("Read a ^ b ^ c")
    expect tab.count(css("a.square")) == 3
  })
}

test "the inventor asks about a pair from its empty square" with test_tabs {
  play(() => {
    tab = debate().inventor.open_tab("/operators")
    tab.click("Ask about a * b + c")
    expect tab.value("New expression") == "a * b + c"
    tab.click("Post")
    expect tab.value("New expression") == ""
    tab.click("Operators")
    expect tab.has_text(css(".coverage"), "cover 4 of the 16 pairs.")
      and tab.is_visible("Read a * b + c")
  })
}
