import test_tabs { css }
import server/scenarios
import ./account { joined, signed_in }
import ./main { play }

with scenarios

test "a new inventor starts from the example" with test_tabs {
  play(() => {
    inventor = signed_in("admin")
    tab = inventor.open_tab("/")
    tab.click("Start from an example")
    expect tab.texts(css(".next")) == ["a + b * c"]
      and tab.is_visible("You've read 0 of 10 expressions.")
    expect inventor.send(Server.operators.list()).size == 10
  })
}

test "the example can't be loaded by anyone else, or over the inventor's own operators"
    with test_tabs {
  play(() => {
    (inventor, ann) = (signed_in("admin"), joined("ann"))
    expect not ann.open_tab("/").is_visible("Start from an example")
    expect ann.send(Server.example.load()) fails e and e.kind is :forbidden
    inventor.send(Server.operators.add("<>", "join"))
    expect not inventor.open_tab("/").is_visible("Start from an example")
    expect inventor.send(Server.example.load()) fails e and e.message.contains("no operators yet")
  })
}
