// Reading a screen back, and working its controls.
import test_tabs { BrowserTab, css }
import server/scenarios { becomes_true }

// Every score on the screen, in order. A table's own screen follows its score with the two parts.
pub fn scores(tab: BrowserTab) -> List<Text> { tab.texts(css(".score, .score-parts p")) }

// What `scores` should give on a table's own screen.
pub fn split_score(whole: Str, when_saved: Str, later: Str) -> List<Text> {
  [Text(whole), "Score when saved: {when_saved}", "Score on later readings: {later}"]
}

// ## The editor

// The side that each level groups from.
pub fn sides(tab: BrowserTab) -> List<Text> { tab.texts(css(".board .level [aria-pressed=true]")) }

// The editor's table, as `levels_from` reads one.
pub fn arrangement(tab: BrowserTab) -> Text {
  var levels = sides(tab)
  for at, edit level in levels {
    level.add(" {tab.texts(css(".board .level:nth-child({2 * at + 3}) code")).join(" ")}")
  }

  levels.join("; ")
}

// Picks up an operator by its handle, presses these keys, and puts it down.
pub fn move_by_keys(tab: BrowserTab, symbol: Str, keys: [Str]) {
  tab.press_in("Move {symbol}", "space")
  for key in keys { tab.press(key) }
  tab.press("space")
}

pub fn search_in(tab: BrowserTab) {
  tab.click("Find the best table")
  expect becomes_true(10s, () => not tab.is_visible("Searching…"))
}
