import test_tabs { BrowserTab, css, role }
import server/scenarios { becomes_true, kill, start }
import ./account { joined, signed_in }
import ./expressions
import ./main { play }
import ./operators
import ./people { id_of }
import ./scenes/screens { scores, split_score }
import ./scenes/steps {
  details, give_reading, inventor_of_arithmetic, leftward, posted, posted_and_read, proposed,
  rightward, withdraw_as,
}
import ./scenes/stories { Debate, apl, debate, school }

with scenarios

test "someone who has read everything sees the full scores, lowest first" with test_tabs {
  play(() => {
    tab = debate().ann.open_tab("/tables")
    expect tab.texts(css(".ranking h3")) == ["School", "Smalltalk", "APL"]
    expect tab.texts(css(".place")) == ["1", "2", "3"]
    expect scores(tab) == [4, 5, 6].map(score => "{score} of 11 readings differ")
    expect tab.texts(css(".in-line")) == ["^ right › * › + -", "+ - * ^", "+ - * ^ right"]
    expect tab.texts(css(".ranking .badge")) == ["Fewest surprises"] and tab.is_visible("by ann")
    expect tab.count(css(".partial")) == 0
  })
}

test "scores leave out what you haven't read, say so, and catch up when you have" with test_tabs {
  play(() => {
    Debate { bo, power, .. } = debate()
    tab = bo.open_tab("/tables")
    expect tab.texts(css(".ranking h3")) == ["School", "APL", "Smalltalk"]
    expect tab.texts(css(".place")) == ["1", "2", "2"]
    expect scores(tab) == [2, 4, 4].map(score => "{score} of 8 readings differ")
    expect tab.has_text(css(".partial"), "They leave out 3 readings of 1 expression")

    give_reading(bo, power, leftward)
    expect becomes_true(15s, () => tab.count(css(".partial")) == 0)
    expect scores(tab) == [5, 5, 7].map(score => "{score} of 12 readings differ")
    expect tab.texts(css(".ranking h3")) == ["Smalltalk", "School", "APL"]
    expect tab.count(css(".badge", text: "Tied for fewest surprises")) == 2
  })
}

test "someone who has read nothing sees no scores and no leader" with test_tabs {
  play(() => {
    tab = debate().inventor.open_tab("/tables")
    expect tab.texts(css(".ranking h3")) == ["APL", "Smalltalk", "School"]
    expect scores(tab) == List.filled(3, Text("No score yet")) and tab.count(css(".badge")) == 0
    expect tab.has_text(css(".partial"), "They leave out 11 readings of 3 expressions")
  })
}

test "a disabled account's readings still count, and its table stays" with test_tabs {
  play(() => {
    Debate { inventor, ann, power, .. } = debate()
    before = ann.send(Server.standings.all())

    // Cy has read everything, and proposed APL.
    (cy, cy_id) = (signed_in("cy"), id_of(inventor, "cy"))
    inventor.send(Server.people.set_disabled(cy_id, true))
    expect cy.send(Server.standings.all()) fails e and e.kind is :signed_out

    // Nor can they be removed as if they'd never accepted an invitation.
    expect inventor.send(Server.people.withdraw(cy_id)) fails _
    expect ann.send(Server.standings.all()) == before
    kill()
    start([])

    tab = ann.open_tab("/tables")
    expect tab.texts(css(".ranking h3")) == ["School", "Smalltalk", "APL"]
      and tab.is_visible("by cy")
    expect scores(tab) == [4, 5, 6].map(score => "{score} of 11 readings differ")
    tab.visit("/expressions/{power}")
    expect tab.texts(css(".camp .names")) == ["ann, di", "cy"]
    expect tab.texts(css(".camp .tables"))
      == ["Bracketed this way by Smalltalk", "Bracketed this way by APL · School"]

    // Coming back doesn't give them a second reading.
    inventor.send(Server.people.set_disabled(cy_id, false))
    expect give_reading(signed_in("cy"), power, leftward) fails e
      and e.message.contains("it's final")
    expect ann.send(Server.standings.all()) == before
  })
}

test "an operator that's listed later is loosest in the older tables" with test_tabs {
  play(() => {
    (inventor, ann) = (inventor_of_arithmetic(), joined("ann"))
    tab = ann.open_tab("/tables")
    expect tab.is_visible("Nobody has proposed a table yet.")
    _ = proposed(ann, "APL", apl)
    inventor.send(Server.operators.add("|>", "pipe"))
    inventor.send(Server.operators.remove("^"))
    _ = posted_and_read(inventor, "a + b |> f", [ann, joined("bo")], [joined("cy")])
    tab.reload()
    expect tab.texts(css(".in-line")) == ["+ - * right › |>"]
    expect tab.texts(css(".unplaced")) == ["Not placed yet, so loosest and from the left: |>"]
    expect scores(tab) == ["1 of 3 readings differs"]
  })
}

test "every expression is bracketed under every table, side by side" with test_tabs {
  play(() => {
    tab = debate().ann.open_tab("/tables")
    expect tab.texts(css("th")) == ["How most read it", "School", "Smalltalk", "APL"]
    expect tab.texts(css("tbody code")).chunks(4).map(row => row.join(" | ")) == [
      "a + (b * c) | a + (b * c) | (a + b) * c | a + (b * c)",
      "(a - b) - c | (a - b) - c | (a - b) - c | a - (b - c)",
      "(a ^ b) ^ c | a ^ (b ^ c) | (a ^ b) ^ c | a ^ (b ^ c)",
    ]
    expect tab.texts(css("tbody small")).chunks(4).map(row => row.join(" | ")) == [
      "3 of 4 readers | Surprises 1 | Surprises 3, including you | Surprises 1",
      "3 of 4 readers | Surprises 1 | Surprises 1 | Surprises 3, including you",
      "2 of 3 readers | Surprises 2, including you | Surprises 1 | Surprises 2, including you",
    ]
  })
}

test "a hidden table can be shown again after another is withdrawn" with test_tabs {
  play(() => {
    ann = debate().ann
    spare = proposed(ann, "Spare", apl)
    tab = ann.open_tab("/tables")
    tab.click("Columns")
    tab.click(css("label", text: "School"))
    tab.press("escape")
    withdraw_as(ann, spare, details("Spare", apl))
    expect becomes_true(15s, () => tab.count(css(".ranking h3")) == 3)
    tab.click("Columns")
    tab.click(css("label", text: "School"))
    expect tab.texts(css("th")) == ["How most read it", "School", "Smalltalk", "APL"]
  })
}

// Uses whatever controls the comparison offers, and returns how many of its cells can be seen.
fn reachable_outcomes(tab: BrowserTab, titles: [Text]) -> Int {
  if tab.is_visible("Columns") {
    tab.click("Columns")
    for title in titles {
      box = role(:checkbox, name: title)
      if not tab.is_checked(box) { tab.click(box) }
    }

    tab.press("escape")
  }

  var count = tab.count(css(".outcome"))
  while tab.is_visible("Next page") and not tab.is_disabled("Next page") {
    tab.click("Next page")
    count += tab.count(css(".outcome"))
  }

  count
}

test "every expression stays within reach under every table, as the lists shrink" with test_tabs {
  set_time_limit(2m)
  (page_size, removed, withdrawn) = (each("10", "25"), each(0, 1, 20), each(0, 1, 3))
  play(() => {
    (inventor, ann) = (inventor_of_arithmetic(), joined("ann"))
    asked = List.filled_by(26, number => posted(inventor, "a + b * {number}"))
    _ = proposed(ann, "School", school)
    spares = ["One", "Two", "Three"].map(title => (proposed(ann, title, apl), details(title, apl)))
    tab = ann.open_tab("/tables")
    tab.type("Rows per page", page_size)
    tab.click("Columns")
    tab.click(css("label", text: "School"))
    tab.press("escape")

    for id in asked[..removed] { inventor.send(Server.expressions.remove(id)) }
    for (id, seen) in spares[..withdrawn] { withdraw_as(ann, id, seen) }
    scenarios.wait(15s)
    expect reachable_outcomes(tab, tab.texts(css(".ranking h3")))
      == (26 - removed) * (4 - withdrawn)
  })
}

test "an unread expression's brackets show on request, but never its readings" with test_tabs {
  play(() => {
    tab = debate().bo.open_tab("/tables")
    last_row = "tbody tr:last-child"
    expect tab.texts(css("{last_row} code")) == ["a ^ b ^ c"]
    tab.click("Show brackets for expressions that I haven't read")
    expect tab.texts(css("{last_row} code"))
      == ["a ^ b ^ c", "a ^ (b ^ c)", "a ^ (b ^ c)", "(a ^ b) ^ c"]
    expect tab.texts(css("{last_row} small")) == ["Give your reading"]
  })
}

test "a table's own screen has its levels, and its worst surprises first" with test_tabs {
  play(() => {
    tab = debate().ann.open_tab("/tables")
    tab.click("School")
    expect tab.is_visible("Proposed by ann · Place 1 of 3")
    expect scores(tab) == split_score("4 of 11 readings differ", "4 of 11", "no readings")
    expect tab.texts(css(".ladder .symbol")) == ["^", "*", "+", "-"]
    expect tab.texts(css(".ladder li small"))
      == ["from the right", "from the left", "from the left"]
    expect tab.texts(css(".outcome code")) == ["a ^ (b ^ c)", "a + (b * c)", "(a - b) - c"]
  })
}

test "when its author withdraws a table, someone who's looking at it is told" with test_tabs {
  play(() => {
    Debate { ann, bo, school_id, .. } = debate()
    (tab, onlooker) = (ann.open_tab("/tables/{school_id}"), bo.open_tab("/tables/{school_id}"))
    expect not onlooker.is_visible("Withdraw")
    tab.click("Withdraw")
    tab.click("Withdraw it")
    expect tab.texts(css(".ranking h3")) == ["Smalltalk", "APL"]
    expect becomes_true(15s, () => onlooker.is_visible("That table has been withdrawn."))
  })
}

test "a score is full if all that you haven't read has no readings" with test_tabs {
  play(() => {
    Debate { inventor, ann, .. } = debate()
    _ = posted(inventor, "a * b * c")
    tab = ann.open_tab("/tables")
    expect tab.count(css(".partial")) == 0
    expect tab.attribute(css(".leading .bar div"), "style") is some(style) and style.contains("36%")
  })
}

test "an expression whose readers are evenly split is called a tie" with test_tabs {
  play(() => {
    Debate { bo, power, .. } = debate()
    give_reading(bo, power, rightward)
    tab = bo.open_tab("/tables")
    expect tab.texts(css("tbody tr:last-child td:first-child small"))
      == ["2 of 4 readers, in a tie"]
    tab.click("Operators")
    expect tab.texts(css(".pairs tbody tr:last-child td:last-child")) == ["split"]
  })
}

test "a table can be copied as declarations for Bison" with test_tabs {
  play(() => {
    Debate { bo, school_id, .. } = debate()
    tab = bo.open_tab("/tables/{school_id}")
    tab.click("As declarations for Bison")
    tab.click(css("details button"))
    expect tab.copied() == [`%left "+" "-"`, `%left "*"`, `%right "^"`].join("\n")
  })
}

test "no screen breaks under random clicks and keys" with test_tabs {
  set_time_limit(2m)
  address = each("/", "/expressions", "/operators", "/tables", "/propose")
  play(() => debate().inventor.open_tab(address).run_random_steps(40))
}
