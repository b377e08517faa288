import random
import test_tabs { css, role }
import server/scenarios
import ../share/expression
import ../share/grouping { all_groupings }
import ../share/poll { poll_with }
import ../share/search { find_best, is_small }
import ../share/levels { fitted }
import ./account { joined, signed_in }
import ./main { play }
import ./scenes/screens { scores, split_score }

with scenarios

test "a new inventor starts from the example" with test_tabs {
  play(() => {
    inventor = signed_in("admin")
    tab = inventor.open_tab("/")
    tab.click("Start from an example")
    expect tab.texts(css(".next")) == ["a + b * c"]
      and tab.is_visible("You've read 0 of 10 expressions.")
    expect inventor.send(Server.operators.list()).size == 10
  })
}

test "README.md's first visit goes as it says" with test_tabs {
  play(() => {
    tab = signed_in("admin").open_tab("/")
    tab.resize(1280, 1400)
    tab.click("Start from an example")
    tab.click("Put the brackets in")
    tab.click("Bracket b * c")
    expect tab.texts(css(".stage")) == ["a + (b * c)"]
    tab.click("Make it final")
    expect tab.is_visible("You're the first to read this one.")

    tab.click("Tables")
    tab.click("Propose a table")
    expect scores(tab) == ["1 of 1 reading differs"]
    tab.drag("Move *", role(:list, name: "A new level above level 1"))
    expect scores(tab) == ["0 of 1 reading differ"]
    tab.type("Name", "School")
    tab.click("Propose this table")
    expect scores(tab) == split_score("0 of 1 reading differ", "0 of 1", "no readings")
    expect tab.is_visible("This table guesses at 99 of 100 pairs")
  })
}

test "the example can't be loaded by anyone else, or over the inventor's own operators"
    with test_tabs {
  play(() => {
    (inventor, ann) = (signed_in("admin"), joined("ann"))
    expect not ann.open_tab("/").is_visible("Start from an example")
    expect ann.send(Server.example.load()) fails e and e.kind is :forbidden
    inventor.send(Server.operators.add("<>", "join"))
    expect not inventor.open_tab("/").is_visible("Start from an example")
    expect inventor.send(Server.example.load()) fails e and e.message.contains("no operators yet")
  })
}

test "the search is certain however the example is read" (seed: u32, readers: u8) {
  var rng = random.new(seed)
  listed = example_operators.map(((symbol, _)) => Text(symbol))
  polls = example_expressions.map(text => {
    operators = expression.parse(text, listed).operators
    ways = all_groupings(operators.size)
    poll_with(operators, List.filled_by(Int(readers) + 1, _ => copy ways[rng.below(ways.size)]))
  })

  finding = find_best(fitted([], listed), [], polls, listed, :hurried)
  expect finding.floor == finding.score

  // An example with more pairs than the search allows for could make it give up.
  expect is_small(polls)
}
