// The editor while its table is on its way to the server.
import test_tabs { BrowserTab, css }
import server/scenarios { becomes_true, wait }
import ./account { joined }
import ./main { play }
import ./operators
import ./standings
import ./scenes/screens { arrangement }
import ./scenes/steps { details, inventor_of, proposed }
import ./scenes/stories { Debate, debate }

with scenarios, test_tabs

type Editor = proposing | revising

// `press` picks any of the form's buttons, going round if there are fewer. The page treats a wait
// of over 30 seconds differently, which `long_wait` brings about.
type Attempt = drag | drag_handle | tap_twice | arrow_keys | press(u8) | long_wait
type Attempts = List<Attempt> where it.size <= 4

const symbol = ".board li:has([aria-label='Move *']) code"
const handle = "[aria-label='Move *']"

// Points at the middle of a match. It goes by the form, since a step refuses a disabled target.
fn point_to(tab: BrowserTab, selector: Str, choice: Int = 0) {
  (form, boxes) = (tab.bounding_box(css("#table-form")), tab.bounding_boxes(css(selector)))
  box = boxes[choice % boxes.size]
  tab.point_at(
    css("#table-form"),
    box.x + box.width / 2.0 - form.x,
    box.y + box.height / 2.0 - form.y,
  )
}

fn press_at(tab: BrowserTab, selector: Str, choice: Int = 0) {
  point_to(tab, selector, choice)
  tab.pointer_down()
  tab.pointer_up()
}

// Drags `*` to the gap above the first level, and holds it there.
fn lift(tab: BrowserTab, grip: Str) {
  point_to(tab, grip)
  tab.pointer_down()
  for gap in [1, 0] { point_to(tab, ".board .gap", gap) }
}

fn attempt(tab: BrowserTab, tried: Attempt) {
  match tried {
    :drag | :drag_handle => {
      lift(tab, if tried is :drag { symbol } else { handle })
      tab.pointer_up()
    }
    :tap_twice => {
      press_at(tab, handle)
      press_at(tab, ".board .gap")
    }
    :arrow_keys => {
      press_at(tab, handle)
      for key in ["up", "up", "space"] { tab.press(key) }
    }
    :press(choice) => press_at(tab, "#table-form button", Int(choice))
    :long_wait => wait(40s)
  }

  wait(1s)
}

fn expect_no_move(editor: Editor, attempts: [Attempt]) {
  play(() => {
    Debate { ann, school_id, .. } = debate()
    (address, button) = match editor {
      :proposing => ("/propose?from={school_id}", "Propose this table")
      :revising => ("/tables/{school_id}/revise", "Save")
    }

    shown = "right ^; right *; left + -"
    (other, tab) = (ann.open_tab(address), ann.open_tab(address))
    tab.resize(1280, 1400)
    tab.click("Group level 2 from the right")
    tab.type("Name", "Mine")

    // Another tab's draft adds buttons to the form.
    other.click("Group level 1 from the left")
    other.close()
    expect becomes_true(15s, () => tab.is_visible("Continue here"))

    // The request may have arrived, so the page waits for as long as the outage lasts.
    tab.set_network(:lost_reply(1))
    tab.click(button)
    tab.set_network(:offline)
    for tried in attempts {
      attempt(tab, tried)
      expect arrangement(tab) == shown
    }

    tab.set_network(:ok)
    expect becomes_true(30s, () => tab.texts(css("h1")) == ["Mine"])
    expect ann.send(Server.standings.all()).entries.any(it => it.details == details("Mine", shown))
  })
}

test "whatever is tried while a table waits, the arrangement on show is the one that's saved" (
  editor: Editor,
  attempts: Attempts,
) {
  set_time_limit(5m)
  expect_no_move(editor, attempts)
}

test "no drag or button moves an operator while a table waits, however long that is" {
  set_time_limit(2m)
  presses = List.filled_by(26, at => Attempt.press(u8(at)))
  expect_no_move(
    each(Editor.proposing, Editor.revising),
    [Attempt.drag, :drag_handle, :long_wait].list() + presses,
  )
}

test "a drag that's under way as the table is sent moves nothing" {
  play(() => {
    tab = debate().ann.open_tab("/propose")
    tab.type("Name", "Mine")
    lift(tab, symbol)
    tab.set_network(:offline)
    tab.press_in("Name", "enter")
    expect arrangement(tab) == "left + - * ^"
    tab.pointer_up()
    expect arrangement(tab) == "left + - * ^"
    tab.set_network(:ok)
    expect becomes_true(30s, () => tab.texts(css("h1")) == ["Mine"])
    expect tab.texts(css(".ladder li small")) == ["from the left"]
  })
}

test "a drag does nothing while the table is being saved, and works again after a refusal" {
  play(() => {
    (inventor, cy) = (inventor_of("+ * ^"), joined("cy"))
    (address, button) = each(
      ("/propose", "Propose this table"),
      ("/tables/{proposed(cy, "Old", "left + * ^")}/revise", "Save"),
    )

    tab = cy.open_tab(address)
    tab.type("Name", "Flat")
    tab.set_network(:offline)
    tab.click(button)
    attempt(tab, :drag_handle)
    expect arrangement(tab) == "left + * ^"

    is_refused = each(false, true)
    if is_refused { inventor.send(Server.operators.add("|>", "pipe")) }
    tab.set_network(:ok)
    if is_refused {
      expect becomes_true(15s, () => tab.is_visible("Move |>"))
      attempt(tab, :drag_handle)
      expect arrangement(tab) == "left *; left + ^; left |>"
    } else {
      expect becomes_true(15s, () => tab.texts(css("h1")) == ["Flat"])
      expect cy.send(Server.standings.all()).entries.last()?.details
        == details("Flat", "left + * ^")
    }
  })
}
