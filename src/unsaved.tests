// Getting back a table that wasn't saved.
import test_tabs { BrowserTab, css }
import server/scenarios
import ./main { play }
import ./proposals { details, withdraw_as }
import ./search { arrangement }
import ./split { figures, lines, school, school_is_tested }

with scenarios, test_tabs

const reason_label = "Why this order? (optional)"

// What the editor has: its arrangement, name and reason.
fn contents(tab: BrowserTab) -> (Text, Text, Text) {
  (arrangement(tab), tab.value("Name"), tab.value(reason_label))
}

fn offered(tab: BrowserTab) -> List<Text> { tab.texts(css(".unsaved strong")) }

test "a table that was started from a withdrawn one comes back, and overwrites no other" {
  play(() => {
    story = school_is_tested()
    var tab = story.bo.open_tab("/propose")
    tab.click("Group level 1 from the right")
    tab.type("Name", "Flat")
    tab.close()
    tab = story.bo.open_tab("/tables/{story.school}")
    tab.click("Start from this")
    tab.click("Group level 1 from the right")
    tab.type("Name", "Mine")
    tab.type(reason_label, "Try it")
    tab.close()
    withdraw_as(story.ann, story.school, details("School", school))

    tab = story.bo.open_tab("/tables")
    tab.click("Propose a table")
    expect offered(tab) == ["Mine"]
    tab.click("Carry on with Mine")
    expect contents(tab) == ("right *; left +", "Mine", "Try it") and offered(tab) == ["Flat"]
    tab.click("Propose this table")
    expect figures(tab) == lines("3 of 7 readings differ", "3 of 7", "no readings")

    tab.click("Tables")
    tab.click("Propose a table")
    expect contents(tab) == ("right + *", "Flat", "") and not tab.screen().contains("Mine\n")
    expect offered(tab).is_empty()
  })
}

test "a revision of a withdrawn table carries on as a new table" {
  play(() => {
    story = school_is_tested()
    var tab = story.ann.open_tab("/tables/{story.school}/revise")
    tab.click("Group level 2 from the right")
    tab.type("Name", "Second")
    tab.close()
    withdraw_as(story.inventor, story.school, details("School", school))

    tab = story.ann.open_tab("/propose")
    expect offered(tab) == ["Second"]
    tab.click("Carry on with Second")
    expect contents(tab) == ("left *; right +", "Second", "")
    tab.click("Propose this table")
    expect tab.texts(css("h1")) == ["Second"]
    expect figures(tab) == lines("3 of 7 readings differ", "3 of 7", "no readings")
    tab.visit("/propose")
    expect offered(tab).is_empty()
  })
}
