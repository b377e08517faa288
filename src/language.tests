import test_tabs { css }
import server/scenarios { becomes_true }
import ./account { joined, signed_in }
import ./main { play }
import ./people { invited }
import ./scenes/steps { give_reading, leftward, posted, proposed }
import ./scenes/stories { Debate, apl, debate }

with scenarios

test "the inventor describes the language, and everyone sees that" with test_tabs {
  play(() => {
    (tab, ann) = (signed_in("admin").open_tab("/"), joined("ann").open_tab("/"))
    expect ann.is_visible("The inventor hasn't posted any expressions yet.")
    expect not ann.is_visible("Describe the language")
    tab.click("Describe the language")
    tab.type("Its name", "Tern")
    tab.type("What it's for", "Small scripts.")
    tab.click("Save")
    expect becomes_true(15s, () => ann.texts(css("h1")) == ["Tern"])
    expect ann.is_visible("Small scripts.")
  })
}

test "only the inventor can describe the language" {
  play(() => {
    for other in [joined("ann"), invited("mo", :moderator).0] {
      change =
        Edit.of(other.send(Server.language.description()), Description { name: "Mine", about: "" })
      expect other.send(Server.language.describe(change)) fails e and e.kind is :forbidden
    }
  })
}

test "the first screen offers the next expression, and gives nothing away about it" with test_tabs {
  play(() => {
    Debate { bo, power, .. } = debate()
    tab = bo.open_tab("/")
    expect tab.texts(css(".next")) == ["a ^ b ^ c"]
      and tab.is_visible("You've read 2 of 3 expressions.")
    expect tab.texts(css(".divisive code")) == ["a + b * c", "a - b - c"]
    tab.click("Put the brackets in")
    expect tab.address() == "/expressions/{power}"
  })
}

test "the first screen shows the three best tables, and the closest splits first" with test_tabs {
  play(() => {
    Debate { inventor, ann, .. } = debate()
    _ = proposed(ann, "Another APL", apl)
    give_reading(ann, posted(inventor, "a + b + c"), leftward)
    tab = ann.open_tab("/")
    expect tab.is_visible("You're all caught up")
    expect tab.texts(css(".ranking h3")) == ["School", "Smalltalk", "APL"]
    expect tab.texts(css(".divisive code")) == ["a ^ b ^ c", "a + b * c", "a - b - c"]
    expect tab.texts(css(".divisive small"))
      == [67, 75, 75].map(share => "Read 2 ways. The most common has {share}%.")
  })
}
