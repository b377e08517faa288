// Getting back a table that wasn't saved.
import calls { Edit }
import test_tabs { BrowserTab, css, open_tab }
import server/scenarios { TestClient, becomes_true, move_clock }
import ../share/precedence { levels_from }
import ./account { sign_in_by_form }
import ./main { play }
import ./operators
import ./proposals
import ./standings
import ./scenes/screens { arrangement, scores, split_score }
import ./scenes/steps { details, proposed, withdraw_as }
import ./scenes/stories { Debate, SchoolScene, debate, school, school_is_tested, small_school }

with scenarios, test_tabs

const reason_label = "Why this order? (optional)"

// What the editor has: its arrangement, name and reason.
fn contents(tab: BrowserTab) -> (Text, Text, Text) {
  (arrangement(tab), tab.value("Name"), tab.value(reason_label))
}

fn offered(tab: BrowserTab) -> List<Text> { tab.texts(css(".unsaved strong")) }

// ## In the editor that it was begun in

test "the editor asks before an unsaved arrangement is left" {
  play(() => {
    tab = debate().bo.open_tab("/propose")
    tab.click("Group level 1 from the right")
    tab.click("Read on")
    expect tab.address() == "/propose"
    tab.set_allowed(:dialogs, true)
    tab.click("Read on")
    expect tab.is_visible("Where do the brackets go?")
  })
}

test "an unsaved arrangement outlasts its tab" {
  play(() => {
    ann = debate().ann
    tab = ann.open_tab("/propose")
    tab.click("Improve it")
    tab.type("Name", "Mine")
    tab.close()
    again = ann.open_tab("/propose")
    expect scores(again) == ["3 of 11 readings differ"] and again.value("Name") == "Mine"
  })
}

test "each editor comes back as it was left, and saves that" {
  play(() => {
    Debate { inventor, ann, school_id, .. } = debate()
    (address, button) = each(
      ("/propose", "Propose this table"),
      ("/propose?from={school_id}", "Propose this table"),
      ("/tables/{school_id}/revise", "Save"),
    )

    var tab = ann.open_tab(address)
    tab.set_allowed(:dialogs, true)
    tab.click("Improve it")
    tab.type("Name", "Mine")
    tab.type(reason_label, "It reads well.")
    arranged = tab.texts(css(".board code"))
    if each(true, false) {
      tab.reload()
    } else {
      tab.close()
      tab = ann.open_tab(address)
    }

    expect tab.texts(css(".board code")) == arranged
    inventor.send(Server.operators.add("|>", "pipe"))
    expect becomes_true(15s, () => tab.is_visible("Move |>"))
    tab.click(button)
    expect tab.texts(css("h1")) == ["Mine"] and tab.is_visible("It reads well.")
    expect tab.texts(css(".ladder .symbol")) == arranged + ["|>"]
    expect scores(tab) == split_score("3 of 11 readings differ", "3 of 11", "no readings")

    // What's been saved isn't offered again.
    tab.visit("/propose")
    expect tab.value("Name") == "" and scores(tab) == ["5 of 11 readings differ"]
  })
}

test "a draft doesn't come back after Cancel, or in place of another starting table" {
  play(() => {
    Debate { ann, school_id, .. } = debate()
    tab = ann.open_tab("/propose")
    tab.set_allowed(:dialogs, true)
    tab.click("Improve it")
    tab.visit("/propose?from={school_id}")
    expect scores(tab) == ["4 of 11 readings differ"]

    tab.visit("/tables/{school_id}/revise")
    tab.set_allowed(:dialogs, false)
    tab.click("Improve it")
    tab.click("Cancel")
    tab.press("escape")
    expect scores(tab) == ["3 of 11 readings differ"]
    tab.click("Cancel")
    tab.click("Discard them")
    tab.click("Revise")
    expect scores(tab) == ["4 of 11 readings differ"]
  })
}

test "what was typed can still be read if the table is withdrawn meanwhile" {
  play(() => {
    Debate { inventor, ann, school_id, .. } = debate()
    tab = ann.open_tab("/tables/{school_id}/revise")
    tab.type(reason_label, "A long argument")
    withdraw_as(inventor, school_id, details("School", school))
    expect becomes_true(15s, () => tab.is_visible("That table has been withdrawn."))
    expect tab.screen().contains("A long argument")
  })
}

test "an old draft doesn't quietly overwrite a newer revision" {
  play(() => {
    Debate { ann, school_id, .. } = debate()
    tab = ann.open_tab("/tables/{school_id}/revise")
    tab.click("Improve it")
    tab.close()
    newer = details("School", "left *; right + - ^")
    _ = ann.send(Server.proposals.revise(school_id, Edit.of(details("School", school), newer)))
    again = ann.open_tab("/tables/{school_id}/revise")
    again.click("Save")
    expect again.is_visible("Keep mine")
    expect ann.send(Server.standings.all()).entries.any(it => it.details == newer)
  })
}

// ## From "Propose a table"

test "a table that was started from a withdrawn one comes back, and overwrites no other" {
  play(() => {
    scene = school_is_tested()
    var tab = scene.bo.open_tab("/propose")
    tab.click("Group level 1 from the right")
    tab.type("Name", "Flat")
    tab.close()
    tab = scene.bo.open_tab("/tables/{scene.school_id}")
    tab.click("Start from this")
    tab.click("Group level 1 from the right")
    tab.type("Name", "Mine")
    tab.type(reason_label, "Try it")
    tab.close()
    withdraw_as(scene.ann, scene.school_id, details("School", small_school))

    tab = scene.bo.open_tab("/tables")
    tab.click("Propose a table")
    expect offered(tab) == ["Mine"]
    tab.click("Carry on with Mine")
    expect contents(tab) == ("right *; left +", "Mine", "Try it") and offered(tab) == ["Flat"]
    tab.set_network(:late_request(1s))
    tab.click("Propose this table")
    expect tab.is_disabled("Carry on with Flat")
    expect becomes_true(15s, () => tab.texts(css("h1")) == ["Mine"])
    expect scores(tab) == split_score("3 of 7 readings differ", "3 of 7", "no readings")

    tab.click("Tables")
    tab.click("Propose a table")
    expect contents(tab) == ("right + *", "Flat", "") and offered(tab).is_empty()
  })
}

test "a revision of a withdrawn table carries on as a new table" {
  play(() => {
    scene = school_is_tested()
    var tab = scene.ann.open_tab("/tables/{scene.school_id}/revise")
    tab.click("Group level 2 from the right")
    tab.type("Name", "Second")
    tab.close()
    withdraw_as(scene.inventor, scene.school_id, details("School", small_school))

    tab = scene.ann.open_tab("/propose")
    expect offered(tab) == ["Second"]
    tab.click("Carry on with Second")
    expect contents(tab) == ("left *; right +", "Second", "")
    tab.click("Propose this table")
    expect tab.texts(css("h1")) == ["Second"]
    expect scores(tab) == split_score("3 of 7 readings differ", "3 of 7", "no readings")
    tab.visit("/propose")
    expect offered(tab).is_empty()
  })
}

test "the list of unsaved tables says where each came from, and discards just the one that's chosen" {
  play(() => {
    scene = school_is_tested()
    for beginning in Beginning.all { _ = abandoned(scene, beginning, :name_only) }
    tab = scene.ann.open_tab("/propose?from={proposed(scene.bo, "Other", small_school)}")
    expect tab.texts(css(".unsaved small")).sorted()
      == ["A new table", "A revision of “School”", "Started from “School”"]
    withdraw_as(scene.inventor, scene.school_id, details("School", small_school))
    tab.reload()
    expect tab.texts(css(".unsaved small")).sorted()
      == ["A new table", "A revision of a withdrawn table", "Started from a withdrawn table"]

    tab.click("Discard revision")
    expect offered(tab).sorted() == ["blank", "from_school"]
    tab.reload()
    expect offered(tab).sorted() == ["blank", "from_school"]
    expect offered(scene.bo.open_tab("/propose")).is_empty()
  })
}

// Ann makes `*` group from the right in a table that's started from School, and in School's Revise.
fn two_are_left_unnamed() -> SchoolScene {
  scene = school_is_tested()
  for beginning in [Beginning.from_school, :revision] {
    _ = abandoned(scene, beginning, :arrangement_only)
  }

  scene
}

fn footer_buttons(tab: BrowserTab) -> List<Text> { tab.texts(css("#table-form > footer button")) }

test "an unsaved table with no name typed is offered as Untitled, or by its saved table's name" {
  play(() => {
    tab = two_are_left_unnamed().ann.open_tab("/propose")
    origins = tab.texts(css(".unsaved small"))
    expect List.filled_by(origins.size, at => "{offered(tab)[at]}: {origins[at]}").sorted()
      == ["School: A revision of “School”", "Untitled: Started from “School”"]
    tab.click("Carry on with Untitled")
    expect contents(tab) == ("right *; left +", "", "")
  })
}

test "an unsaved revision opens in Revise, or in Propose a table once its table is withdrawn" {
  play(() => {
    scene = two_are_left_unnamed()
    var tab = scene.ann.open_tab("/propose")
    tab.click("Carry on with School")
    expect tab.texts(css("h1")) == ["Revise your table"]
      and footer_buttons(tab) == ["Cancel", "Save"]
    tab.close()

    withdraw_as(scene.inventor, scene.school_id, details("School", small_school))
    tab = scene.ann.open_tab("/propose")
    tab.click("Carry on with School")
    expect tab.texts(css("h1")) == ["Propose a table"]
    expect contents(tab) == ("right *; left +", "School", "")
    expect footer_buttons(tab) == ["Propose this table"]
  })
}

// Every plain `open_tab` is in the same browser.
fn signed_in_at(address: Str, name: Str) -> BrowserTab {
  tab = open_tab("/")
  sign_in_by_form(tab, name, "a-password")
  tab.visit(address)
  tab
}

fn sign_out_in(tab: BrowserTab) {
  tab.click("Sign out")
  tab.close()
}

test "two people who share a browser each keep their own unsaved tables" {
  play(() => {
    scene = school_is_tested()
    var tab = signed_in_at("/tables/{scene.school_id}", "bo")
    tab.click("Start from this")
    tab.type("Name", "Bo's")
    tab.close()
    sign_out_in(open_tab("/"))

    tab = signed_in_at("/propose", "ann")
    expect offered(tab).is_empty() and tab.value("Name") == ""
    tab.type("Name", "Ann's")
    tab.close()
    withdraw_as(scene.ann, scene.school_id, details("School", small_school))
    sign_out_in(open_tab("/"))

    tab = signed_in_at("/propose", "bo")
    expect offered(tab) == ["Bo's"] and tab.value("Name") == ""
    tab.click("Carry on with Bo's")
    expect contents(tab) == ("left *; left +", "Bo's", "")
  })
}

test "picking up an unsaved table keeps the one that was in the editor, with its latest changes" {
  play(() => {
    scene = school_is_tested()
    waiting = abandoned(scene, each(Beginning.from_school, Beginning.revision), :everything)
    if each(false, true) {
      withdraw_as(scene.inventor, scene.school_id, details("School", small_school))
    }

    tab = scene.ann.open_tab("/propose")
    tab.click("Group level 1 from the right")
    tab.type("Name", "Flat")
    tab.click("Carry on with {waiting.1}")
    expect contents(tab) == waiting and tab.count(css("#notices *")) == 0
    tab.type(reason_label, "Later")
    tab.close()
    expect within_reach(scene.ann)
      == [("right *; left +", waiting.1, "Later"), ("right + *", "Flat", "")].map(
        it => (Text(it.0), Text(it.1), Text(it.2))
      )
  })
}

test "two tabs' revisions of a withdrawn table both come back" {
  play(() => {
    scene = school_is_tested()
    tabs = List.filled_by(2, _ => scene.ann.open_tab("/tables/{scene.school_id}/revise"))
    for at, tab in tabs {
      tab.click("Group level {at + 1} from the right")
      tab.type("Name", "Try {at + 1}")
    }

    for tab in tabs { tab.close() }
    withdraw_as(scene.inventor, scene.school_id, details("School", small_school))
    tab = scene.ann.open_tab("/propose")
    expect offered(tab).sorted() == ["Try 1", "Try 2"]
    tab.click("Carry on with Try 2")
    expect contents(tab) == ("left *; right +", "Try 2", "")
    tab.click("Continue here")
    expect contents(tab) == ("right *; left +", "Try 1", "")
    tab.click("Propose this table")
    tab.visit("/propose")
    tab.click("Carry on with Try 2")
    expect contents(tab) == ("left *; right +", "Try 2", "")
  })
}

test "a withdrawn table's revision carries on as it was last shown, after another device's" {
  play(() => {
    scene = school_is_tested()
    change = each(Change.name_only, Change.everything)
    _ = abandoned(scene, :revision, change)
    newer = details("School", "left +; left *")
    _ = scene.ann.send(
      Server.proposals.revise(scene.school_id, Edit.of(details("School", small_school), newer))
    )
    tab = scene.ann.open_tab("/tables/{scene.school_id}/revise")
    tab.set_allowed(:dialogs, true)
    shown = contents(tab)
    expect shown.0 == if change is :name_only { "left +; left *" } else { "right *; left +" }
    withdraw_as(scene.inventor, scene.school_id, newer)
    expect becomes_true(15s, () => tab.is_visible("That table has been withdrawn."))

    tab.click("Tables")
    tab.click("Propose a table")
    tab.click("Carry on with revision")
    expect contents(tab) == shown
    tab.click("Propose this table")

    // Both devices moved operators, so she's asked which to keep, as she would have been in Revise.
    if change is :everything {
      tab.click("Keep mine")
      tab.click("Propose this table")
    }

    expect scene.ann.send(Server.standings.all()).entries.map(it => it.details.levels)
      == [levels_from(shown.0)]
  })
}

test "a revision whose Save arrives after its table's withdrawal carries on as a new table" {
  play(() => {
    scene = school_is_tested()
    tab = scene.ann.open_tab("/tables/{scene.school_id}/revise")
    tab.type("Name", "Second")
    tab.set_network(:offline)
    tab.click("Save")
    withdraw_as(scene.inventor, scene.school_id, details("School", small_school))
    tab.set_network(:ok)
    expect becomes_true(15s, () => tab.texts(css("h1")) == ["That table has been withdrawn."])
    tab.visit("/propose")
    tab.click("Carry on with Second")
    tab.click("Propose this table")
    expect scene.ann.send(Server.standings.all()).entries.map(it => it.details)
      == [details("Second", small_school)]
  })
}

type Beginning = blank | from_school | revision
type Change = arrangement_only | name_only | reason_only | everything

// What can happen while the author is away.
type Event = withdrawal | other_revision | new_operator | sign_out | five_months

type Begun = List<(Beginning, Change)> where 1 <= it.size <= 3
type Events = List<Event> where it.size <= 3

// Ann begins a table, changes it and closes its tab. Returns what the editor had.
fn abandoned(scene: SchoolScene, beginning: Beginning, change: Change) -> (Text, Text, Text) {
  tab = scene.ann.open_tab(match beginning {
    :blank => "/propose"
    :from_school => "/propose?from={scene.school_id}"
    :revision => "/tables/{scene.school_id}/revise"
  })

  if change is :arrangement_only | :everything { tab.click("Group level 1 from the right") }
  if change is :name_only | :everything { tab.type("Name", beginning.name) }
  if change is :reason_only | :everything { tab.type(reason_label, "Why {beginning.name}") }
  left = contents(tab)
  tab.close()
  left
}

// Picks up everything that "Propose a table" offers, in turn, and returns what the editor has each
// time.
fn within_reach(author: TestClient) -> List<(Text, Text, Text)> {
  tab = author.open_tab("/propose")
  tab.set_allowed(:dialogs, true)
  var found = List<(Text, Text, Text)>()
  if tab.is_visible("Continue here") { tab.click("Continue here") }
  if tab.has_text(css("#table-form"), "You typed this earlier") { found.push(contents(tab)) }
  for row in 1..=offered(tab).size {
    tab.click(css(".unsaved li:nth-child({row}) button", text: "Carry on"))
    found.push(contents(tab))
    tab.visit("/propose")
  }

  tab.close()
  found.sorted()
}

fn expect_within_reach(begun: [(Beginning, Change)], events: [Event]) {
  play(() => {
    scene = school_is_tested()
    var wanted = Map<Beginning, (Text, Text, Text)>()
    for (beginning, change) in begun {
      if not wanted.has(beginning) { wanted[beginning] = abandoned(scene, beginning, change) }
    }

    // A draft of a revision takes in another device's, so it wouldn't be just as it was left.
    ann = scene.ann
    var saved = details("School", small_school)
    if events.has(:other_revision) and not wanted.has(:revision) {
      revision = Edit.of(saved, details("Turned", "left +; left *"))
      saved = ann.send(Server.proposals.revise(scene.school_id, revision))
    }

    if events.has(:new_operator) {
      scene.inventor.send(Server.operators.add("??", "or else"))
      for _, edit left in wanted { left.0.add("; left ??") }
    }

    if events.has(:withdrawal) { withdraw_as(scene.inventor, scene.school_id, saved) }
    if events.has(:sign_out) { sign_out_in(ann.open_tab("/")) }
    if events.has(:five_months) { move_clock(150 * 24h) }
    tab = ann.open_tab("/")
    if tab.is_visible("Sign in") { sign_in_by_form(tab, "ann", "a-password") }
    tab.close()

    // The second look shows that picking them up has changed none.
    for _ in 0..2 { expect within_reach(ann) == wanted.values().sorted() }
  })
}

test "every unsaved table stays within reach, just as it was left" (begun: Begun, events: Events) {
  set_time_limit(5m)
  expect_within_reach(begun, events)
}

test "an unsaved table keeps the parts of a withdrawn table that its author hadn't changed" {
  change = each(Change.arrangement_only, Change.name_only, Change.reason_only)
  expect_within_reach(
    [(:blank, change), (:from_school, change), (:revision, change)],
    [:new_operator, :withdrawal, :sign_out],
  )
}
