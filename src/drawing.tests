// Where things land on the screen, which reading a page's text back can't tell. These need layout,
// so they run in Chromium.
import test_tabs { BrowserTab, css }
import server/scenarios
import ./account { joined }
import ./expressions { inventor_of_arithmetic, posted }
import ./main { play }
import ./operators

with scenarios

fn runs_left_to_right(tab: BrowserTab, selector: Str) -> Bool {
  edges = tab.bounding_boxes(css(selector)).map(box => box.x)
  for i in 1..edges.size {
    if edges[i - 1] >= edges[i] { return false }
  }

  edges.size > 1
}

test "a Hebrew operator stays between its two values" with test_tabs {
  play(() => {
    inventor = inventor_of_arithmetic()
    inventor.send(Server.operators.add("וגם", "both"))
    _ = posted(inventor, "1 וגם 2 - 3")
    expect runs_left_to_right(joined("ann").open_tab("/"), ".next b")
  })
}
