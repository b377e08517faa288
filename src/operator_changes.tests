// The editor while the inventor lists and removes operators.
import test_tabs { BrowserTab, css }
import server/scenarios { becomes_true, wait }
import ./main { play }
import ./operators
import ./scenes/screens { arrangement, move_by_keys, scores, sides, split_score }
import ./scenes/steps { give_reading, leftward, proposed }
import ./scenes/stories { Debate, SchoolScene, debate, school_is_saved, school_is_tested }

with scenarios, test_tabs

// The inventor lists the operator, or removes it if it's listed, and the editor hears of that.
fn list_or_remove(scene: SchoolScene, symbol: Str, editor: BrowserTab) {
  was_listed = editor.is_visible("Move {symbol}")
  if was_listed {
    scene.inventor.send(Server.operators.remove(symbol))
  } else {
    scene.inventor.send(Server.operators.add(symbol, "something"))
  }

  expect becomes_true(15s, () => editor.is_visible("Move {symbol}") != was_listed)
}

test "an operator that's listed while a table is being revised joins it" {
  play(() => {
    Debate { inventor, ann, school_id, .. } = debate()
    tab = ann.open_tab("/tables/{school_id}")
    tab.click("Revise")
    tab.click("Group level 1 from the left")
    inventor.send(Server.operators.add("|>", "pipe"))
    expect becomes_true(15s, () => tab.is_visible("Move |>"))
    tab.click("Save")
    expect tab.texts(css(".ladder .symbol")) == ["^", "*", "+", "-", "|>"]
    expect scores(tab) == split_score("3 of 11 readings differ", "3 of 11", "no readings")
    expect tab.count(css(".unplaced")) == 0
  })
}

fn save_with_long_name(editor: BrowserTab) {
  editor.type("Name", "n".repeat(41))
  editor.click("Save")
  expect editor.is_visible("Enter a name of up to 40 characters.")
}

// Returns the scores that the table then has.
fn saved_as_renamed(editor: BrowserTab) -> List<Text> {
  editor.type("Name", "Renamed")
  editor.click("Save")
  expect editor.texts(css("h1")) == ["Renamed"]
  scores(editor)
}

test "a refused Save, or a flip and a flip back, doesn't part operators that were listed later" {
  play(() => {
    scene = school_is_tested()
    scene.inventor.send(Server.operators.add("??", "or else"))
    tab = scene.ann.open_tab("/tables/{scene.school_id}/revise")
    if each(true, false) {
      save_with_long_name(tab)
    } else {
      tab.click("Group level 1 from the right")
      tab.click("Group level 1 from the left")
    }

    list_or_remove(scene, "|>", tab)
    expect arrangement(tab) == "left *; left +; left ?? |>"
    expect saved_as_renamed(tab) == split_score("3 of 7 readings differ", "1 of 3", "2 of 4")
  })
}

test "a table is saved afresh if its author parts operators that were listed later" {
  play(() => {
    scene = school_is_tested()
    scene.inventor.send(Server.operators.add("??", "or else"))
    tab = scene.ann.open_tab("/tables/{scene.school_id}/revise")
    save_with_long_name(tab)
    list_or_remove(scene, "|>", tab)
    move_by_keys(tab, "|>", ["down"])
    expect arrangement(tab) == "left *; left +; left ??; left |>"
    expect saved_as_renamed(tab) == split_score("3 of 7 readings differ", "3 of 7", "no readings")
  })
}

// Returns the id of Ann's table, which doesn't place `??`.
fn worse_is_saved(scene: SchoolScene) -> Text {
  id = proposed(scene.ann, "Worse", "left +; left *")
  scene.inventor.send(Server.operators.add("??", "or else"))
  id
}

test "a move by hand leaves the extra level open to the next operator, but Improve it doesn't" {
  play(() => {
    scene = school_is_tested()
    tab = scene.ann.open_tab("/tables/{worse_is_saved(scene)}/revise")
    (button, shown) = each(
      ("Loosen level 1", "left *; left +; left ?? |>"),
      ("Improve it", "left *; left +; left ??; left |>"),
    )

    tab.click(button)
    list_or_remove(scene, "|>", tab)
    expect arrangement(tab) == shown
  })
}

test "a new table places the extra level of the one that it starts from" {
  play(() => {
    scene = school_is_tested()
    tab = scene.ann.open_tab("/tables/{worse_is_saved(scene)}")
    tab.click("Start from this")
    tab.type("Name", "Mine")
    list_or_remove(scene, "|>", tab)
    expect arrangement(tab) == "left +; left *; left ??; left |>"
  })
}

test "a new table that's refused for having no name has still placed every operator on show" {
  play(() => {
    scene = school_is_tested()
    tab = scene.ann.open_tab("/propose")
    tab.click("Group level 1 from the right")
    list_or_remove(scene, "??", tab)
    tab.click("Propose this table")
    expect tab.is_visible("Enter a name of up to 40 characters.")
    list_or_remove(scene, "|>", tab)
    expect arrangement(tab) == "right + *; left ??; left |>"
  })
}

// The table places `^`, and none of the others.
const spare_symbols: List<Text> = ["^", "??", "|>", "%"]

type Spare = Int where 0 <= it <= 3

// What can happen in an editor without its author rearranging anything. `flip` turns a level to the
// right, or turns it back.
type Idle = list_or_remove(Spare) | flip(u8) | refused_save | unsent_save | reload
type IdleSteps = List<Idle> where it.size <= 10

// Returns whether there was a level to turn back.
fn flip_back(editor: BrowserTab) -> Bool {
  at = sides(editor).find("right") else return false
  editor.click("Group level {at + 1} from the left")
  true
}

fn expect_no_saving(steps: [Idle]) {
  play(() => {
    scene = school_is_saved()
    scene.inventor.send(Server.operators.add("^", "power"))
    id = proposed(scene.ann, "Mine", "left ^; left *; left +")
    give_reading(scene.inventor, scene.sum, leftward)
    scene.inventor.send(Server.operators.add("??", "or else"))
    tab = scene.ann.open_tab("/tables/{id}/revise")
    tab.set_allowed(:dialogs, true)
    for step in steps {
      match step {
        :list_or_remove(at) => list_or_remove(scene, spare_symbols[at], tab)
        :flip(choice) => if not flip_back(tab) {
          tab.click("Group level {Int(choice) % sides(tab).size + 1} from the right")
        }
        :refused_save => save_with_long_name(tab)
        :unsent_save => {
          while flip_back(tab) {}
          tab.type("Name", "Unsent")
          tab.set_network(:offline)
          tab.click("Save")
          wait(35s)
          tab.set_network(:ok)
        }
        :reload => tab.reload()
      }

      wait(1s)
    }

    while flip_back(tab) {}
    expect saved_as_renamed(tab) == split_score("2 of 4 readings differ", "1 of 3", "1 of 1")
  })
}

test "a table that its author hasn't rearranged is never saved afresh" (steps: IdleSteps) {
  set_time_limit(5m)
  expect_no_saving(steps)
}

test "a table isn't saved afresh if the operators change between a flip and the flip back" {
  expect_no_saving(
    each(
      [Idle.flip(0), :refused_save, :list_or_remove(2), :refused_save].list(),
      [Idle.flip(3), :list_or_remove(2)].list(),
      [Idle.unsent_save, :list_or_remove(2), :flip(1), :list_or_remove(3)].list(),
      [Idle.list_or_remove(0), :flip(0), :list_or_remove(0), :reload].list(),
    )
  )
}
