// Reading a screen back, and working its controls.
import test_tabs { BrowserTab, css }
import server/scenarios { becomes_true }

pub fn score(tab: BrowserTab) -> Text { tab.texts(css(".score")).join("") }

// The score, and the lines under it.
pub fn figures(tab: BrowserTab) -> List<Text> { tab.texts(css(".score, .score-parts p")) }

pub fn lines(score: Str, when_saved: Str, later: Str) -> List<Text> {
  [Text(score), "Score when saved: {when_saved}", "Score on later readings: {later}"]
}

// ## The editor

pub fn sides(editor: BrowserTab) -> List<Text> { editor.texts(css(".level [aria-pressed=true]")) }

// The editor's table, as `levels_from` reads one.
pub fn arrangement(tab: BrowserTab) -> Text {
  sides = tab.texts(css(".board .level [aria-pressed=true]"))
  levels = List.filled_by(sides.size, at => {
    "{sides[at]} {tab.texts(css(".board .level:nth-child({2 * at + 3}) code")).join(" ")}"
  })

  levels.join("; ")
}

// Picks up an operator by its handle, presses these keys, and puts it down.
pub fn move_by_keys(tab: BrowserTab, symbol: Str, keys: [Str]) {
  tab.press_in("Move {symbol}", "space")
  for key in keys { tab.press(key) }
  tab.press("space")
}

pub fn search_in(tab: BrowserTab) {
  tab.click("Find the best table")
  expect becomes_true(10s, () => not tab.is_visible("Searching…"))
}
