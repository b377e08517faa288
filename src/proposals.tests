import test_tabs { css, role }
import server/scenarios { anonymous, wait }
import ./account { joined }
import ./main { play }
import ./people { invited }
import ./standings
import ./scenes/screens { move_by_keys, scores, split_score }
import ./scenes/steps { details, inventor_of_arithmetic, proposed, withdraw_as }
import ./scenes/stories { Debate, apl, debate, school, smalltalk }

with scenarios

test "anyone who is signed in can propose a table, and only they can revise it" {
  play(() => {
    (inventor, ann) = (inventor_of_arithmetic(), joined("ann"))
    expect proposed(anonymous(), "School", school) fails e and e.kind is :signed_out
    id = proposed(ann, "School", school)
    revision = Server.proposals.revise(id, Edit.of(details("School", school), details("APL", apl)))
    for other in [joined("bo"), inventor] {
      expect other.send(revision) fails e and e.message == "Only its author can revise a table."
    }

    expect ann.send(revision) == details("APL", apl)
  })
}

test "a table can be withdrawn by its author, a moderator or the inventor" {
  play(() => {
    (inventor, ann, bo) = (inventor_of_arithmetic(), joined("ann"), joined("bo"))
    for allowed in [copy ann, invited("mo", :moderator).0, inventor] {
      id = proposed(ann, "School", school)
      expect withdraw_as(bo, id, details("School", school)) fails e and e.kind is :forbidden
      withdraw_as(allowed, id, details("School", school))
      expect withdraw_as(ann, id, details("School", school)) fails e
        and e.message == "That table has been withdrawn."
    }
  })
}

test "a screen that's behind can't overwrite or withdraw a newer revision" {
  play(() => {
    (inventor, ann, first) = (inventor_of_arithmetic(), joined("ann"), details("Mine", school))
    id = proposed(ann, "Mine", school)
    _ = ann.send(Server.proposals.revise(id, Edit.of(first, details("Mine", apl))))
    late = Server.proposals.revise(id, Edit.of(first, details("Mine", smalltalk)))
    expect ann.send(late) fails e and e.code == "changed_elsewhere"
    expect withdraw_as(inventor, id, first) fails e and e.code == "changed_elsewhere"
  })
}

test "a table has to place just the operators that are listed" {
  play(() => {
    ann = joined("ann")
    expect ann.send(Server.proposals.propose(Details {
      title: "None",
      reason: "",
      levels: [],
    })) fails e and e.message == "There are no operators to put in order yet."

    _ = inventor_of_arithmetic()
    for table_text in ["left + - *", "left + - * ^ /"] {
      expect proposed(ann, "Stale", table_text) fails e
        and e.message.contains("operators have changed")
    }
  })
}

test "one person can have up to 10 tables" {
  play(() => {
    (inventor, ann) = (inventor_of_arithmetic(), joined("ann"))
    for number in 1..=10 { _ = proposed(ann, "Try {number}", school) }
    expect proposed(ann, "One more", school) fails e and e.message.contains("up to 10 tables")
    _ = proposed(inventor, "Theirs", school)
  })
}

// ## Through the page

test "a contributor arranges a table, watches its score, and proposes it" with test_tabs {
  play(() => {
    tab = debate().ann.open_tab("/propose")
    expect scores(tab) == ["5 of 11 readings differ"]
    expect tab.is_visible("The best so far is “School”, with 4.")
    move_by_keys(tab, "+", ["down", "down"])  // to the end of its level, and then into the gap
    expect tab.texts(css(".outcome code")) == ["a + (b * c)", "(a - b) - c", "(a ^ b) ^ c"]
    expect scores(tab) == ["3 of 11 readings differ"]
    tab.click("Group level 1 from the right")
    expect scores(tab) == ["6 of 11 readings differ"]
    tab.click("Tighten level 2")
    expect scores(tab) == ["8 of 11 readings differ"]

    tab.click("Propose this table")
    expect tab.count(css(".field-error")) == 1
    tab.type("Name", "Contrary")
    tab.type("Why this order? (optional)", "To see what happens.")
    tab.click("Propose this table")
    expect tab.is_visible("Proposed by ann · Place 4 of 4")
      and tab.is_visible("To see what happens.")
    expect tab.texts(css(".ladder .symbol")) == ["+", "-", "*", "^"]
    expect tab.texts(css(".ladder li small")) == ["from the left", "from the right"]
    expect scores(tab) == split_score("8 of 11 readings differ", "8 of 11", "no readings")
  })
}

test "someone else can't revise a table, but can start their own from it" with test_tabs {
  play(() => {
    Debate { bo, school_id, .. } = debate()
    tab = bo.open_tab("/tables/{school_id}")
    expect not tab.is_visible("Revise")
    tab.visit("/tables/{school_id}/revise")
    tab.click("Start your own from it")
    tab.type("Name", "Copy")
    tab.set_network(each(:ok, :lost_reply(1)))
    tab.click("Propose this table")
    wait(45s)
    entries = bo.send(Server.standings.all()).entries
    expect entries.filter(it => it.details.title == "Copy").map(it => it.details)
      == [details("Copy", school)]
  })
}

test "a revision doesn't overwrite one from another device until its author says so"
    with test_tabs {
  play(() => {
    Debate { ann, school_id, .. } = debate()
    address = "/tables/{school_id}/revise"
    (laptop, phone) = (ann.open_tab(address), ann.open_tab(address, browser: "phone"))
    laptop.click("Group level 1 from the left")
    phone.click("Group level 3 from the right")
    laptop.click("Save")
    phone.click("Save")
    expect ann.send(Server.standings.all()).entries[0].score == 3
    phone.click("Keep mine")
    phone.click("Save")
    expect scores(phone) == split_score("6 of 11 readings differ", "6 of 11", "no readings")
  })
}

test "an operator is dragged into a gap to start a level, and onto a level to join it"
    with test_tabs {
  play(() => {
    tab = debate().ann.open_tab("/propose")
    tab.drag("Move *", role(:list, name: "A new level above level 1"))
    expect tab.texts(css(".board .level:nth-child(3) code")) == ["*"]
    expect scores(tab) == ["3 of 11 readings differ"]
    tab.drag("Move *", role(:list, name: "Level 2"))
    expect tab.count(css(".board .level")) == 1 and scores(tab) == ["5 of 11 readings differ"]
  })
}
