import test_tabs { BrowserTab, css }
import server/scenarios { becomes_true, wait }
import ../share/precedence { by_hand, levels_from }
import ./account { joined }
import ./expressions
import ./main { play }
import ./operators
import ./standings
import ./scenes/screens { arrangement, scores, search_in, split_score }
import ./scenes/steps { give_reading, inventor_of, leftward, posted, proposed, rightward }
import ./scenes/stories { Circle, circle }

with scenarios

fn remark(tab: BrowserTab) -> Text { tab.texts(css(".adviser small")).join("") }

test "the search fills the editor, saves nothing, and can be undone" with test_tabs {
  play(() => {
    (inventor, ann) = (inventor_of("+ - * ^"), joined("ann"))
    usual = by_hand(levels_from("left * ^; left + -"), ["+", "*", "-", "^"])
    give_reading(ann, posted(inventor, "a + b * c - d ^ e"), usual)
    tab = ann.open_tab("/propose")
    tab.type("Name", "Mine")
    tab.type("Why this order? (optional)", "It reads well.")
    expect scores(tab) == ["1 of 1 reading differs"]

    search_in(tab)
    expect scores(tab) == ["0 of 1 reading differ"]
      and remark(tab) == "No table scores lower than 0. Undo"
    expect tab.value("Name") == "Mine"
      and tab.value("Why this order? (optional)") == "It reads well."
    expect ann.send(Server.standings.all()).entries.is_empty()

    tab.click("Undo")
    expect arrangement(tab) == "left + - * ^" and scores(tab) == ["1 of 1 reading differs"]
    expect remark(tab) == ""
  })
}

test "where the majorities can't all be pleased, the search gives up the smallest" with test_tabs {
  play(() => {
    ann = circle().ann
    flat_id = proposed(ann, "Flat", "left + * ^")
    tab = ann.open_tab(each("/propose", "/tables/{flat_id}/revise"))
    expect scores(tab) == ["5 of 9 readings differ"]
    search_in(tab)
    expect scores(tab) == ["2 of 9 readings differ"]
      and remark(tab) == "No table scores lower than 2. Undo"
    expect tab.texts(css(".outcome code")) == ["a + (b * c)", "(a * b) ^ c", "(a + b) ^ c"]
    tab.click("Improve it")
    expect remark(tab) == "No single move would lower the score."
  })
}

test "the search ignores how others read an expression until you've read it" with test_tabs {
  play(() => {
    Circle { ann, cy, .. } = circle(is_closed: each(true, false))

    // These tie for Cy, and Ann and Bo's hidden readings decide which is better.
    _ = (proposed(ann, "One", "right ^; right + *"), proposed(ann, "Other", "right *; right + ^"))
    tab = cy.open_tab("/propose")
    expect scores(tab) == ["3 of 7 readings differ"]
    search_in(tab)
    expect scores(tab) == ["0 of 7 readings differ"]
      and remark(tab) == "No table scores lower than 0. Undo"
    expect arrangement(tab) == "left *; left + ^"
    expect tab.is_visible("This table guesses at 5 of 9 pairs")
  })
}

test "the search leaves an arrangement that it can't beat, and a new reading ends its remark"
    with test_tabs {
  play(() => {
    Circle { inventor, ann, di, .. } = circle()
    tab = ann.open_tab("/propose?from={proposed(ann, "Mine", "left *; left ^ +")}")
    search_in(tab)
    expect arrangement(tab) == "left *; left ^ +" and remark(tab) == "No table scores lower than 2."

    // An expression that she hasn't read doesn't count.
    give_reading(di, posted(inventor, "a ^ b ^ c"), leftward)
    expect becomes_true(15s, () => tab.count(css(".partial")) == 1)
    expect remark(tab) == "No table scores lower than 2."

    give_reading(di, ann.send(Server.expressions.list())[0].id, leftward)
    expect becomes_true(15s, () => scores(tab) == ["3 of 10 readings differ"]) and remark(tab) == ""
  })
}

test "after a search, unused operators still group among themselves as they did" with test_tabs {
  play(() => {
    (inventor, ann) = (inventor_of("+ * ?? and or"), joined("ann"))
    give_reading(ann, posted(inventor, "a + b * c"), rightward)
    _ = proposed(ann, "Leader", "right and; right or; left ?? *; left +")
    tab = ann.open_tab(
      "/propose?from={proposed(ann, "Mine", "left +; left *; right ??; left and or")}"
    )
    expect scores(tab) == ["1 of 1 reading differs"]
    search_in(tab)
    expect arrangement(tab) == "left *; left +; right ??; left and or"
  })
}

test "the search's remark goes for good when the arrangement or the operators change"
    with test_tabs {
  play(() => {
    Circle { inventor, ann, .. } = circle()
    tab = ann.open_tab("/propose")
    search_in(tab)
    found = arrangement(tab)
    if each(true, false) {
      tab.click("Group level 1 from the right")
      expect remark(tab) == ""
      tab.click("Group level 1 from the left")
    } else {
      inventor.send(Server.operators.add("??", "or else"))
      expect becomes_true(15s, () => tab.is_visible("Move ??")) and remark(tab) == ""
      inventor.send(Server.operators.remove("??"))
    }

    expect becomes_true(15s, () => arrangement(tab) == found) and remark(tab) == "Undo"
  })
}

test "a search can still be undone after a new reading" with test_tabs {
  play(() => {
    Circle { ann, di, .. } = circle()
    tab = ann.open_tab("/propose")
    search_in(tab)
    give_reading(di, ann.send(Server.expressions.list())[0].id, leftward)
    expect becomes_true(15s, () => remark(tab) == "Undo")
    tab.click("Undo")
    expect arrangement(tab) == "left + * ^"
  })
}

test "the search shows that it's working, and a move in the meantime stops it" with test_tabs {
  play(() => {
    tab = circle().ann.open_tab("/propose")
    tab.click("Find the best table")
    expect remark(tab) == "Searching…"
    tab.click("Group level 1 from the right")
    is_moved_back = each(false, true)
    if is_moved_back { tab.click("Group level 1 from the left") }
    wait(15s)
    expect arrangement(tab) == if is_moved_back { "left + * ^" } else { "right + * ^" }
    expect remark(tab) == ""
  })
}

test "the search takes in a reading that arrives while it's working" with test_tabs {
  play(() => {
    Circle { ann, cy, di, .. } = circle()
    power = ann.send(Server.expressions.list())[1].id
    tab = ann.open_tab("/propose")
    give_reading(cy, power, rightward)
    give_reading(di, power, rightward)

    // The page hears of those a little later, so she searches over and over until it has.
    var arrived_meanwhile = false
    for _ in 0..100 {
      tab.click("Find the best table")
      while remark(tab) == "Searching…" {
        if scores(tab) == ["7 of 11 readings differ"] { arrived_meanwhile = true }
        wait(1ms)
      }

      if arrived_meanwhile { break }
      tab.click("Undo")
    }

    // The answer for the earlier readings would now score 4.
    expect arrived_meanwhile and scores(tab) == ["3 of 11 readings differ"]
    expect remark(tab) == "No table scores lower than 3. Undo"
  })
}

test "a search doesn't follow you to another editor, or undo what you type meanwhile"
    with test_tabs {
  play(() => {
    tab = circle().ann.open_tab("/propose")
    tab.click("Find the best table")
    tab.click("Tables")
    tab.click("Propose a table")
    wait(15s)
    expect arrangement(tab) == "left + * ^" and remark(tab) == ""

    tab.click("Find the best table")
    tab.type("Name", "Mine")
    expect remark(tab) == "Searching…"
    wait(15s)
    expect scores(tab) == ["2 of 9 readings differ"] and tab.value("Name") == "Mine"
  })
}

test "a table that's saved during a search is the one that was on the screen" with test_tabs {
  play(() => {
    ann = circle().ann
    id = proposed(ann, "Mine", "right + * ^")
    tab = ann.open_tab("/tables/{id}/revise")
    tab.click("Group level 1 from the left")
    tab.set_network(:late_request(5s))
    tab.click("Find the best table")
    tab.click("Save")
    tab.set_network(:ok)
    wait(15s)
    expect tab.address() == "/tables/{id}"
    expect scores(tab) == split_score("5 of 9 readings differ", "5 of 9", "no readings")
    tab.click("Revise")
    expect arrangement(tab) == "left + * ^"
  })
}
