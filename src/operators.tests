import test_tabs { css }
import server/scenarios { anonymous }
import ./account { joined, signed_in }
import ./main { play }
import ./people { invited }

with scenarios

test "the inventor lists operators, and a contributor sees them in that order" with test_tabs {
  play(() => {
    (tab, ann) = (signed_in("admin").open_tab("/"), joined("ann").open_tab("/"))
    expect ann.is_visible("No operators have been listed yet.")
    for (symbol, meaning) in [("|>", "pipe"), ("+", "add"), ("and", "both")] {
      tab.type("Symbol", symbol)
      tab.type("What it does", meaning)
      tab.click("Add operator")
    }

    ann.reload()
    expect ann.texts(css(".operators .symbol")) == ["|>", "+", "and"]
    expect ann.texts(css(".operators .meaning")) == ["pipe", "add", "both"]
    expect not ann.is_visible("Add operator")
  })
}

test "a symbol that's taken or malformed is explained" with test_tabs {
  play(() => {
    inventor = signed_in("admin")
    inventor.send(Server.operators.add("+", "add"))
    tab = inventor.open_tab("/")
    tab.type("What it does", "join")
    tab.type("Symbol", "+")
    tab.click("Add operator")
    expect tab.is_visible("+ is already on the list.")
    tab.type("Symbol", "(+)")
    tab.click("Add operator")
    expect tab.has_text(css(".field-error"), "no spaces, brackets or quotes")
  })
}

test "nobody else can list an operator, and a visitor can't see them" {
  play(() => {
    for other in [joined("ann"), invited("mo", :moderator).0] {
      expect other.send(Server.operators.add("+", "add")) fails e
        and e.message == "Only the language's inventor can do that."
    }

    expect anonymous().send(Server.operators.list()) fails e and e.kind is :signed_out
  })
}

test "a language has up to 24 operators" {
  play(() => {
    inventor = signed_in("admin")
    for number in 1..=24 {
      inventor.send(Server.operators.add("op{number}", "something"))
    }

    expect inventor.send(Server.operators.add("+", "add")) fails e
      and e.message == "A language can have up to 24 operators."
  })
}
