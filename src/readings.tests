import tasks
import test_server { every_time }
import test_tabs { BrowserTab, css }
import server/scenarios { TestClient, anonymous, becomes_true, kill, start, wait }
import ./account { joined }
import ./expressions
import ./main { play }
import ./scenes/steps {
  give_reading, inventor_of_arithmetic, leftward, posted, proposed, rightward,
}
import ./scenes/stories { apl, school, smalltalk }

with scenarios

fn camps_seen_by(reader: TestClient, id: Str) -> List<Text> {
  detail = reader.send(Server.readings.of_expression(id))
  detail.camps.map(
    camp => "{camp.grouping.text(detail.expression)}: {camp.names.sorted().join(" ")}"
  )
}

test "other people's readings show only after your own, even for the inventor" {
  play(() => {
    inventor = inventor_of_arithmetic()
    (sum, other) = (posted(inventor, "a + b * c"), posted(inventor, "a - b - c"))
    for name in ["ann", "bo"] { give_reading(joined(name), sum, rightward) }
    give_reading(inventor, other, leftward)
    expect camps_seen_by(inventor, sum).is_empty()
    expect inventor.send(Server.readings.of_expression(sum)).reader_count == 2

    give_reading(inventor, sum, leftward)
    expect camps_seen_by(inventor, sum) == ["a + (b * c): ann bo", "(a + b) * c: The inventor"]
  })
}

test "a reading is final, and outlasts a crash" {
  play(() => {
    (sum, ann) = (posted(inventor_of_arithmetic(), "a + b * c"), joined("ann"))
    give_reading(ann, sum, leftward)
    kill()
    start([])
    expect give_reading(ann, sum, rightward) fails e and e.message.contains("it's final")
    expect camps_seen_by(ann, sum) == ["(a + b) * c: ann"]
  })
}

test "a reading that doesn't fit is refused, and shows nothing" {
  play(() => {
    (sum, ann) = (posted(inventor_of_arithmetic(), "a + b * c"), joined("ann"))
    give_reading(joined("bo"), sum, leftward)
    for misfit in [Grouping.value, :pair(:value, :value), :pair(leftward, :value)] {
      expect give_reading(ann, sum, misfit) fails e and e.message.contains("don't fit")
    }

    expect camps_seen_by(ann, sum).is_empty()
    expect give_reading(ann, "nothing", leftward) fails e and e.kind is :not_found
    expect give_reading(anonymous(), sum, leftward) fails e and e.kind is :signed_out
  })
}

test "an expression stays once it has been read" {
  play(() => {
    inventor = inventor_of_arithmetic()
    sum = posted(inventor, "a + b * c")
    give_reading(joined("ann"), sum, leftward)
    expect inventor.send(Server.expressions.remove(sum)) fails e
      and e.message == "Someone has read that expression, so it has to stay."
  })
}

test "when people read at once, each from two devices, each is counted once" {
  play(() => {
    simulate(only: [], () => {
      sum = posted(inventor_of_arithmetic(), "a + b * c")
      readers = ["ann", "bo", "cy"].map(name => joined(name))
      replies = tasks.map_index(6, i => {
        readers[i % 3].post_call(
          Server.readings.give(sum, if i < 3 { leftward } else { rightward })
        )
      })

      expect replies.count(reply => reply.status() < 300) == 3
      expect readers[0].send(Server.readings.of_expression(sum)).reader_count == 3
    })
  })
}

test "if a reading races with its expression's removal, just one of them happens" {
  play(() => {
    simulate(only: [], () => {
      (inventor, ann) = (inventor_of_arithmetic(), joined("ann"))
      sum = posted(inventor, "a + b * c")
      replies = tasks.map_index(2, i => match i {
        0 => ann.post_call(Server.readings.give(sum, leftward))
        else => inventor.post_call(Server.expressions.remove(sum))
      })

      expect replies.count(reply => reply.status() < 300) == 1
    })
  })
}

test "a reading is saved once, even if the server crashes or its disk fails" {
  play(() => {
    (sum, ann) = (posted(inventor_of_arithmetic(), "a + b * c"), joined("ann"))
    same_call = ann.with_header("idempotency-key", "first-reading")
    _ = simulate(() => same_call.post_call(Server.readings.give(sum, leftward)))
    give_reading(same_call, sum, leftward)
    expect camps_seen_by(ann, sum) == ["(a + b) * c: ann"]
  })
}

// ## Through the page

test "a contributor brackets an expression, changes their mind, and then sees everyone's"
    with test_tabs {
  play(() => {
    id = posted(inventor_of_arithmetic(), "a + b * c - d")
    give_reading(joined("bo"), id, :pair(rightward, :value))
    for name in ["di", "cy"] { give_reading(joined(name), id, :pair(leftward, :value)) }
    give_reading(joined("ed"), id, :pair(leftward, :value))

    tab = joined("ann").open_tab("/expressions/{id}")
    expect tab.has_text(css(".bracketing"), "4 people have read this one.")
    tab.click("Bracket c - d")
    expect tab.is_disabled("Make it final")
    tab.click("Undo")
    tab.click("Bracket b * c")
    tab.click("Bracket a + (b * c)")
    expect tab.texts(css(".stage")) == ["(a + (b * c)) - d"] and tab.count(css(".camp")) == 0

    tab.click("Make it final")
    expect tab.texts(css(".camp h2")) == ["((a + b) * c) - d", "(a + (b * c)) - d"]
    expect tab.texts(css(".camp .share")) == ["3 readers · 60%", "2 readers · 40%"]
    expect tab.texts(css(".camp .names")) == ["cy, di, ed", "ann, bo"]
    expect tab.texts(css(".camp.mine h2")) == ["(a + (b * c)) - d"]
    expect tab.attribute(css(".camp.mine .bar div"), "style") is some(style)
      and style.contains("40%")
    expect tab.is_visible("1 of the 4 others read it your way.")
    expect not tab.is_visible("Make it final")
  })
}

test "a skipped expression comes round again, and the results follow later readers" with test_tabs {
  play(() => {
    inventor = inventor_of_arithmetic()
    (first, second) = (posted(inventor, "a + b * c"), posted(inventor, "a - b - c"))
    tab = joined("ann").open_tab("/expressions/{first}")
    tab.click("Skip for now")
    tab.click("Bracket a - b")
    tab.click("Make it final")
    expect tab.is_visible("You're the first to read this one.")
    give_reading(inventor, second, leftward)
    expect becomes_true(15s, () => tab.is_visible("Everyone so far reads it your way."))

    give_reading(inventor, first, leftward)
    tab.click("Next expression")
    expect tab.is_disabled("Undo") and not tab.is_visible("Skip for now")
    tab.click("Bracket b * c")
    tab.click("Make it final")
    expect tab.is_visible("Nobody else reads it your way so far.")
    expect not tab.is_visible("Next expression")
  })
}

test "a reading is saved once, with no complaint, whatever the network does" with test_tabs {
  play(() => {
    sum = posted(inventor_of_arithmetic(), "a + b * c")
    tab = joined("ann").open_tab("/expressions/{sum}")
    tab.click("Bracket b * c")
    tab.set_network(each(:lost_request(1), :lost_reply(1), :repeat(5s)))
    tab.click("Make it final")
    wait(45s)
    expect tab.texts(css(".camp .share")) == ["1 reader · 100%"]
    expect not tab.screen().contains("already given")
  })
}

test "a reading can't be undone once it's on its way" with test_tabs {
  play(() => {
    (sum, ann) = (posted(inventor_of_arithmetic(), "a + b * c"), joined("ann"))
    tab = ann.open_tab("/expressions/{sum}")
    tab.click("Bracket b * c")
    tab.click("Undo")
    tab.click("Bracket a + b")
    tab.set_network(:offline)
    tab.click("Make it final")
    wait(5s)
    expect tab.is_disabled("Undo") and tab.texts(css(".stage")) == ["(a + b) * c"]

    tab.set_network(:ok)
    expect becomes_true(15s, () => tab.texts(css(".camp.mine h2")) == ["(a + b) * c"])
    expect camps_seen_by(ann, sum) == ["(a + b) * c: ann"]
  })
}

// Ways to keep a page waiting for its next save, until its network is `:ok` again.
pub type Delay = offline | lost_requests | lost_replies

pub fn hold_up(tab: BrowserTab, delay: Delay) {
  tab.set_network(match delay {
    :offline => :offline
    :lost_requests => :lost_request(every_time)
    :lost_replies => :lost_reply(every_time)
  })
}

// Each picks one of the buttons that can be pressed, going round if there are fewer.
type Presses = List<u8> where it.size <= 5

test "whatever is pressed while a reading waits, the brackets on show are the ones that are saved" (
  delay: Delay,
  presses: Presses,
) with test_tabs {
  play(() => {
    sum = posted(inventor_of_arithmetic(), "a + b * c")
    tab = joined("ann").open_tab("/expressions/{sum}")
    tab.click("Bracket a + b")
    hold_up(tab, delay)
    tab.click("Make it final")
    buttons = ".bracketing button:enabled"
    for choice in presses {
      wait(1s)
      labels = tab.texts(css(buttons))
      tab.click(css(buttons, text: labels[Int(choice) % labels.size]))
      expect tab.texts(css(".stage")) == ["(a + b) * c"]
    }

    tab.set_network(:ok)
    expect becomes_true(30s, () => tab.texts(css(".camp.mine h2")) == ["(a + b) * c"])
  })
}

test "a second device's late reading is refused, and it shows the first" with test_tabs {
  play(() => {
    (sum, ann) = (posted(inventor_of_arithmetic(), "a + b * c"), joined("ann"))
    tab = ann.open_tab("/expressions/{sum}")
    tab.click("Bracket b * c")
    tab.set_network(:late_request(2s))
    tab.click("Make it final")
    give_reading(ann, sum, leftward)
    wait(5s)
    expect tab.screen().contains("You've already given your reading")
    expect tab.texts(css(".camp.mine h2")) == ["(a + b) * c"]
  })
}

test "the results show each table's grouping, even one that nobody gave" with test_tabs {
  play(() => {
    (inventor, ann) = (inventor_of_arithmetic(), joined("ann"))
    sum = posted(inventor, "a + b * c")
    _ = (
      proposed(ann, "Smalltalk", smalltalk),
      proposed(ann, "School", school),
      proposed(ann, "APL", apl),
    )
    tab = ann.open_tab("/expressions/{sum}")
    expect tab.texts(css(".glossary dd")) == ["add", "multiply"] and not tab.is_visible("School")
    tab.click("Bracket b * c")
    tab.click("Make it final")
    expect tab.texts(css(".camp h2")) == ["a + (b * c)", "(a + b) * c"]
    expect tab.texts(css(".camp .share")) == ["1 reader · 100%", "0 readers · 0%"]
    expect tab.texts(css(".camp .tables"))
      == ["Bracketed this way by School · APL", "Bracketed this way by Smalltalk"]

    // The operator at the top of each tree is the one that's applied last.
    expect tab.texts(css(`.tree text[y="17"]`)) == ["+", "*"]
  })
}
