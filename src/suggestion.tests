// The editor's "Improve it".
import test_tabs { css }
import server/scenarios { becomes_true }
import ../share/precedence { bracket, levels_from }
import ./account { joined }
import ./main { play }
import ./scenes/screens { scores }
import ./scenes/steps { give_reading, inventor_of_arithmetic, posted, proposed, rightward }
import ./scenes/stories { Debate, debate }

with scenarios, test_tabs

test "the editor improves a table a move at a time, and can undo that" {
  play(() => {
    Debate { ann, school_id, .. } = debate()
    tab = ann.open_tab("/propose?from={school_id}")
    tab.click("Improve it")
    expect tab.is_visible("Grouped ^ from the left, for 1 fewer surprise.")
    expect scores(tab) == ["3 of 11 readings differ"]
    tab.click("Undo")
    expect scores(tab) == ["4 of 11 readings differ"] and not tab.is_visible("Undo")
    tab.click("Improve it")
    tab.click("Improve it")
    expect tab.is_visible("No single move would lower the score.")
  })
}

test "the editor finds an improvement that takes moving a whole level" {
  play(() => {
    (inventor, ann) = (inventor_of_arithmetic(), joined("ann"))
    usual = bracket(levels_from("left * ^; left + -"), ["+", "*", "-", "^"])
    give_reading(ann, posted(inventor, "a + b * c - d ^ e"), usual)
    tab = ann.open_tab("/propose?from={proposed(ann, "Upside down", "left + -; left * ^")}")
    tab.click("Improve it")
    expect scores(tab) == ["0 of 1 reading differ"]
    expect tab.texts(css(".adviser span")) == ["Moved * ^ to just above + -, for 1 fewer surprise."]
  })
}

test "the editor stops saying that no move helps once there are new readings" {
  play(() => {
    Debate { ann, bo, power, .. } = debate()
    tab = ann.open_tab("/propose?from={proposed(ann, "Best", "left ^; left *; left + -")}")
    tab.click("Improve it")
    expect tab.is_visible("No single move would lower the score.")
    for reader in [bo, joined("ed")] { give_reading(reader, power, rightward) }
    expect becomes_true(15s, () => scores(tab) == ["5 of 13 readings differ"])
    expect not tab.is_visible("No single move would lower the score.")

    // A move that was made can still be undone.
    tab.click("Improve it")
    give_reading(joined("flo"), power, rightward)
    expect becomes_true(15s, () => scores(tab) == ["4 of 14 readings differ"])
    expect tab.is_visible("Undo")
  })
}
