// A table's score when it was saved, and on the readings that came later.
import calls { Edit }
import tasks
import test_tabs { BrowserTab, css }
import server/scenarios { TestClient, becomes_true, kill, move_clock, start }
import ./account { joined }
import ./expressions
import ./main { play }
import ./operators
import ./proposals
import ./standings { Split }
import ./scenes/old_data { play_on, returning, unnumbered_data }
import ./scenes/screens { scores, split_score }
import ./scenes/steps { details, give_reading, inventor_of, leftward, posted, proposed, rightward }
import ./scenes/stories { SchoolScene, school_is_saved, school_is_tested, small_school }

with scenarios, test_tabs

fn SchoolScene.school_for(self, viewer: TestClient) -> BrowserTab {
  viewer.open_tab("/tables/{@school_id}")
}

test "a table that has just been saved has no later readings" {
  play(() => {
    scene = school_is_saved()
    for viewer in [copy scene.ann, copy scene.bo, copy scene.cy] {
      expect scores(scene.school_for(viewer))
        == split_score("1 of 3 readings differs", "1 of 3", "no readings")
    }
  })
}

test "a score's two parts keep up with new readings" {
  play(() => {
    scene = school_is_saved()
    tab = scene.school_for(scene.ann)
    di = scene.two_more_read()
    wanted = split_score("2 of 5 readings differ", "1 of 3", "1 of 2")
    expect becomes_true(15s, () => scores(tab) == wanted)
    expect scores(scene.school_for(di)) == wanted
  })
}

test "readings of a later expression are later ones, and a restart changes nothing" {
  play(() => {
    scene = school_is_tested()
    if each(false, true) {
      kill()
      start([])
    }

    for viewer in [copy scene.ann, copy scene.bo] {
      expect scores(scene.school_for(viewer))
        == split_score("3 of 7 readings differ", "1 of 3", "2 of 4")
    }
  })
}

test "a score's two parts leave out what you haven't read, as the score does" {
  play(() => {
    scene = school_is_tested()
    expect scores(scene.school_for(scene.cy))
      == split_score("2 of 5 readings differ", "1 of 3", "1 of 2")
    tab = scene.school_for(scene.inventor)
    expect scores(tab) == split_score("No score yet", "no readings", "no readings")

    // Their own reading is a later one, and it opens the earlier ones.
    give_reading(scene.inventor, scene.sum, leftward)
    expect becomes_true(
      15s,
      () => scores(tab) == split_score("3 of 6 readings differ", "1 of 3", "2 of 3"),
    )
  })
}

test "a new name and reason aren't a saving, but a new side is" {
  play(() => {
    scene = school_is_tested()
    tab = scene.school_for(scene.ann)
    tab.click("Revise")
    tab.type("Name", "Old school")
    tab.type("Why this order? (optional)", "It's what we were taught.")
    tab.click("Save")
    expect tab.texts(css("h1")) == ["Old school"]
    expect scores(tab) == split_score("3 of 7 readings differ", "1 of 3", "2 of 4")

    tab.click("Revise")
    tab.click("Group level 1 from the right")
    tab.click("Save")
    expect scores(tab) == split_score("3 of 7 readings differ", "3 of 7", "no readings")
  })
}

test "a table that's started from another is a new one" {
  play(() => {
    scene = school_is_tested()
    tab = scene.school_for(scene.bo)
    tab.click("Start from this")
    tab.type("Name", "Bo's")
    tab.click("Propose this table")
    expect scores(tab) == split_score("3 of 7 readings differ", "3 of 7", "no readings")
    tab.visit("/tables/{scene.school_id}")
    expect scores(tab) == split_score("3 of 7 readings differ", "1 of 3", "2 of 4")
  })
}

test "leaving a new operator where the editor put it isn't a saving, but moving it is" {
  play(() => {
    scene = school_is_tested()
    scene.inventor.send(Server.operators.add("??", "or else"))
    tab = scene.school_for(scene.ann)
    unchanged = split_score("3 of 7 readings differ", "1 of 3", "2 of 4")
    expect scores(tab) == unchanged

    is_moved = each(false, true)
    tab.click("Revise")
    tab.type("Name", "Renamed")
    if is_moved { tab.click("Tighten level 3") }
    tab.click("Save")
    expect tab.texts(css("h1")) == ["Renamed"]
    expect scores(tab)
      == if is_moved {
        split_score("3 of 7 readings differ", "3 of 7", "no readings")
      } else {
        unchanged
      }
  })
}

test "dropping a removed operator, or reordering a level, isn't a saving" {
  play(() => {
    (inventor, ann) = (inventor_of("+ * ^"), joined("ann"))
    id = proposed(ann, "Flat", "right ^; left + *")
    give_reading(ann, posted(inventor, "a + b * c"), rightward)
    inventor.send(Server.operators.remove("^"))
    revision = Edit.of(details("Flat", "right ^; left + *"), details("Flat", "left * +"))
    _ = ann.send(Server.proposals.revise(id, revision))
    expect scores(ann.open_tab("/tables/{id}"))
      == split_score("1 of 1 reading differs", "no readings", "1 of 1")
  })
}

test "a table can be saved before anything has been read" {
  play(() => {
    (inventor, ann) = (inventor_of("+ *"), joined("ann"))
    sum = posted(inventor, "a + b * c")
    tab = ann.open_tab("/propose")
    tab.type("Name", "Flat")
    tab.click("Propose this table")
    expect scores(tab) == split_score("No score yet", "no readings", "no readings")
    give_reading(ann, sum, rightward)
    expect becomes_true(
      15s,
      () => scores(tab) == split_score("1 of 1 reading differs", "no readings", "1 of 1"),
    )
  })
}

fn split_for(viewer: TestClient, id: Str) -> Split {
  viewer.send(Server.standings.with_split(id)).split else panic("it has no split")
}

test "readings stay earlier or later than a saving if the clock stands still or goes back" {
  play(() => {
    (inventor, ann, bo) = (inventor_of("+ *"), joined("ann"), joined("bo"))
    (sum, jump) = (posted(inventor, "a + b * c"), each(0s, -1h))
    give_reading(ann, sum, rightward)
    move_clock(jump)
    id = proposed(ann, "School", small_school)
    move_clock(jump)
    give_reading(bo, sum, leftward)
    expect scores(ann.open_tab("/tables/{id}"))
      == split_score("1 of 2 readings differs", "0 of 1", "1 of 1")
  })
}

test "readings that race with a saving fall on the side that their readers saw" {
  set_time_limit(2m)

  // Each task takes a few turns before it writes, so that any of them can be first, or they can
  // tie.
  turns = each([1, 2, 0], [1, 1, 1], [1, 3, 2], [3, 1, 4])
  play(() => {
    simulate(only: [], () => {
      (inventor, ann) = (inventor_of("+ *"), joined("ann"))
      (flat, readers) = (details("Mine", "left + *"), [copy ann, copy inventor])
      id = ann.send(Server.proposals.propose(flat))

      // Each reader has an expression to themselves, so their split is of their own reading.
      asked = [posted(inventor, "a + b * c"), posted(inventor, "x + y * z")]
      seen = tasks.map_index(3, i => {
        if i == 2 {
          for _ in 0..turns[i] { expect not is_revised(ann) }
          _ = ann.send(Server.proposals.revise(id, Edit.of(flat, details("Mine", small_school))))
          return (true, true)
        }

        var was_revised = false
        for _ in 0..turns[i] { was_revised = is_revised(readers[i]) }
        give_reading(readers[i], asked[i], leftward)
        (was_revised, is_revised(readers[i]))
      })

      for i, reader in readers {
        (split, (before, after)) = (split_for(reader, id), seen[i])
        expect split.when_saved.total + split.later.total == 1
        if before { expect split.later.total == 1 }
        if not after { expect split.when_saved.total == 1 }
      }
    })
  })
}

fn is_revised(viewer: TestClient) -> Bool {
  viewer.send(Server.standings.all()).entries[0].details.levels.size == 2
}

test "an older server's table has no split until it's saved afresh, and its readings are earlier" {
  play_on(unnumbered_data, () => {
    (ann, bo) = (returning("ann"), returning("bo"))
    tab = ann.open_tab("/tables")
    tab.click("School")
    expect scores(tab) == ["1 of 3 readings differs"]

    flat = bo.open_tab("/propose")
    flat.type("Name", "Flat")
    flat.click("Propose this table")
    expect scores(flat) == split_score("2 of 3 readings differ", "2 of 3", "no readings")
    give_reading(joined("di"), bo.send(Server.expressions.list())[0].id, leftward)
    expect becomes_true(
      15s,
      () => scores(flat) == split_score("2 of 4 readings differ", "2 of 3", "0 of 1"),
    )

    tab.click("Revise")
    tab.type("Name", "Old school")
    tab.click("Save")
    expect tab.texts(css("h1")) == ["Old school"] and scores(tab) == ["2 of 4 readings differ"]
    tab.click("Revise")
    tab.click("Group level 1 from the right")
    tab.click("Save")
    expect scores(tab) == split_score("2 of 4 readings differ", "2 of 4", "no readings")
  })
}
