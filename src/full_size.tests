// What a screen shows isn't proved, so these scenes read each one back at the largest size that's
// allowed, where a screen that left out some expressions, levels or readers would be wrong. The
// answers come from `by_hand`, and from a plain list of the readings that were sent.
import random
import test_tabs { BrowserTab, css }
import server/scenarios { TestClient }
import ../share/expression { Expression }
import ../share/grouping { Grouping, all_groupings }
import ../share/guesses { guesses }
import ../share/precedence { Level, by_hand }
import ./account { joined, signed_in }
import ./expressions
import ./main { play }
import ./operators
import ./proposals { Details }
import ./standings
import ./scenes/screens { scores, search_in, split_score }
import ./scenes/steps { give_reading, posted }

with scenarios

const symbols: List<Text> =
  "+ - * / % ^ ** == != < <= > >= and or xor .. ?? |> <> << >> & |".words()
    .list()
    .map(word => Text(word))

// `readings` is empty if Ann hasn't read it, and otherwise begins with hers.
data Asked { id: Text, expression: Expression, readings: List<Grouping> }

data Proposed { id: Text, title: Text, levels: List<Level> }

data Language { ann: TestClient, asked: List<Asked>, tables: List<Proposed> }

// Ann has read all of the 300 expressions but every 50th. Fourteen others have read every 23rd,
// which includes the first and the last.
fn largest_language() -> Language {
  var rng = random.new(1), asked = List<Asked>()
  (inventor, ann) = (signed_in("admin"), joined("ann"))
  crowd = List.filled_by(14, number => joined("reader{number}"))
  for symbol in symbols { inventor.send(Server.operators.add(symbol, "something")) }
  for number in 0..300 {
    size = 2 + number % 4
    expression = Expression {
      values: List.filled_by(size + 1, at => "x{number}_{at}"),
      operators: List.filled_by(size, _ => copy symbols[rng.below(symbols.size)]),
    }

    (id, ways) = (posted(inventor, expression.text()), all_groupings(size))
    is_read = number % 50 != 46
    readers =
      (if is_read { [copy ann] } else { [] }) + (if number % 23 == 0 { copy crowd } else { [] })
    readings = readers.map(_ => copy ways[rng.below(ways.size)])
    for i, reader in readers { give_reading(reader, id, readings[i]) }
    asked.push(Asked { id, expression, readings: if is_read { readings } else { [] } })
  }

  tables = [("Tall", 1), ("Short", 4), ("Flat", 24)].map(((title, width)) => {
    levels = in_levels_of(width)
    id = ann.send(Server.proposals.propose(Details { title, reason: "", levels }))
    Proposed { id, title, levels }
  })

  Language { ann, asked, tables }
}

// The levels take turns to group from the right and from the left.
fn in_levels_of(width: Int) -> List<Level> {
  List.filled_by(symbols.size / width, at => Level {
    symbols: symbols[at * width..(at + 1) * width].list(),
    side: if at % 2 == 0 { :right } else { :left },
  })
}

fn Asked.brackets(self, levels: [Level]) -> Text {
  by_hand(levels, @expression.operators).text(@expression)
}

fn Asked.surprises(self, levels: [Level]) -> Int {
  given = by_hand(levels, @expression.operators)
  @readings.count(reading => reading != given)
}

fn Asked.note(self, levels: [Level]) -> Text {
  count = @surprises(levels)
  if count == 0 { return "Surprises nobody" }
  is_hers = @readings[0] == by_hand(levels, @expression.operators)
  if is_hers { "Surprises {count}" } else { "Surprises {count}, including you" }
}

fn Language.score(self, levels: [Level]) -> Int { @asked.sum(it => it.surprises(levels)) }

fn Language.total(self) -> Int { @asked.sum(it => it.readings.size) }

fn Language.score_text(self, levels: [Level]) -> Text {
  "{@score(levels)} of {@total()} readings differ"
}

// The scores on the screen of a table that no reading has come after.
fn Language.just_saved(self, levels: [Level]) -> List<Text> {
  split_score(@score_text(levels), "{@score(levels)} of {@total()}", "no readings")
}

// Returns the texts of what `selector` matches, on each page of the comparison in turn.
fn on_every_page(tab: BrowserTab, selector: Str) -> List<Text> {
  var found = tab.texts(css(selector))
  while not tab.is_disabled("Next page") {
    tab.click("Next page")
    found.append(tab.texts(css(selector)))
  }

  found
}

test "every screen gives a table the same score and the same brackets" with test_tabs {
  set_time_limit(5m)
  play(() => {
    language = largest_language()
    ranked = language.tables.sorted_by(it => language.score(it.levels))
    tab = language.ann.open_tab("/")
    for address in ["/", "/tables"] {
      tab.visit(address)
      expect tab.texts(css(".ranking h3")) == ranked.map(it => it.title)
      expect scores(tab) == ranked.map(it => language.score_text(it.levels))
    }

    read = language.asked.filter(it => not it.readings.is_empty())
    expect on_every_page(tab, ".outcome code")
      == read.flat_map(asked => ranked.map(it => asked.brackets(it.levels)))

    tall = language.tables[0]
    tab.visit("/tables/{tall.id}")
    expect scores(tab) == language.just_saved(tall.levels)
    expect tab.texts(css(".ladder .symbol")) == symbols
    expect tab.texts(css(".ladder li small")) == tall.levels.map(it => "from the {it.side.name}")
    worst_first = read.sorted_by(it => -it.surprises(tall.levels))
    expect on_every_page(tab, ".outcome code") == worst_first.map(it => it.brackets(tall.levels))
    tab.reload()
    notes = on_every_page(tab, ".outcome small").filter(it => it.starts_with("Surprises"))
    expect notes == worst_first.map(it => it.note(tall.levels))

    for asked in read.filter(it => it.readings.size > 1) {
      tab.visit("/expressions/{asked.id}")
      expect_camps(tab, asked, language.tables)
    }
  })
}

fn expect_camps(tab: BrowserTab, asked: Asked, tables: [Proposed]) {
  (shown, given) = (tab.texts(css(".camp h2")), asked.readings.map(it => it.text(asked.expression)))
  expect shown.sorted()
    == Set.of(given + tables.map(it => asked.brackets(it.levels))).keys().sorted()
  expect tab.texts(css(".camp .share strong"))
    == shown.map(brackets => given.count(it => it == brackets).with_noun("reader", "readers"))
  expect tab.texts(css(".camp.mine h2")) == given[..1]
  for i, brackets in shown {
    expect tab.texts(css(".camp:nth-child({i + 1}) .tables a"))
      == tables.filter(it => asked.brackets(it.levels) == brackets).map(it => it.title)
  }
}

test "a table's screen splits its score at the saving" with test_tabs {
  set_time_limit(5m)
  play(() => {
    language = largest_language()
    (tall, bo) = (language.tables[0], joined("bo"))
    read = language.asked.filter(it => not it.readings.is_empty())
    for asked in language.asked {
      give_reading(bo, asked.id, by_hand([], asked.expression.operators))
    }

    differing = read.count(it => it.brackets([]) != it.brackets(tall.levels))
    (earlier, total) = (language.score(tall.levels), language.total())
    expect scores(language.ann.open_tab("/tables/{tall.id}")) == split_score(
      "{earlier + differing} of {total + read.size} readings differ",
      "{earlier} of {total}",
      "{differing} of {read.size}",
    )
  })
}

test "the score in the editor is the one that the table gets when it's saved" with test_tabs {
  set_time_limit(5m)
  is_revision = each(false, true)
  play(() => {
    language = largest_language()
    tall = language.tables[0]
    tab = language.ann.open_tab(
      if is_revision { "/tables/{tall.id}/revise" } else { "/propose?from={tall.id}" }
    )
    expect scores(tab) == [language.score_text(tall.levels)]

    var arranged = copy tall.levels
    for at in reverse 1..24 {
      tab.click("Tighten level {at + 1}")
      arranged.swap(at - 1, at)
    }

    tab.click("Group level 1 from the right")
    arranged[0].side = :right
    expect language.score(arranged) != language.score(tall.levels)
    expect scores(tab) == [language.score_text(arranged)]
    read = language.asked.filter(it => not it.readings.is_empty())
    expect on_every_page(tab, ".outcome code") == read.map(it => it.brackets(arranged))

    tab.click("Improve it")
    (advice, promised) = (tab.texts(css(".adviser span")), scores(tab))
    tab.type("Name", "Saved")
    tab.click(if is_revision { "Save" } else { "Propose this table" })
    expect tab.texts(css("h1")) == ["Saved"]

    entries = language.ann.send(Server.standings.all()).entries
    saved = (entries.first_where(it => it.details.title == "Saved")
      else panic("not saved")).details.levels
    expect promised == [language.score_text(saved)] and scores(tab) == language.just_saved(saved)
    gain = language.score(arranged) - language.score(saved)
    expect gain > 0 and advice[0].contains(", for {gain} fewer surprise")
  })
}

// `guesses` is proved, so this is about what the screens pass it and what they draw.
test "every guess is listed, in the operators' order" with test_tabs {
  set_time_limit(5m)
  play(() => {
    language = largest_language()
    (tall, bo) = (language.tables[0], signed_in("reader0"))
    for viewer in [copy language.ann, bo] {
      var wanted = List<Text>()
      for at, row in guesses(tall.levels, viewer.send(Server.expressions.list()), symbols) {
        for second in row { wanted.push("a {symbols[at]} b {second} c") }
      }

      for address in ["/tables/{tall.id}", "/propose?from={tall.id}"] {
        tab = viewer.open_tab(address)
        tab.click("This table guesses at {wanted.size} of 576 pairs")
        expect tab.texts(css(".guess code")) == wanted
      }
    }
  })
}

test "the search finds a table of eight levels that nobody has saved" with test_tabs {
  set_time_limit(5m)
  play(() => {
    var rng = random.new(2)
    inventor = signed_in("admin")
    (ann, bo, cy) = (joined("ann"), joined("bo"), joined("cy"))
    for symbol in symbols { inventor.send(Server.operators.add(symbol, "something")) }
    hidden = in_levels_of(3)
    for number in 0..300 {
      size = 2 + number % 4
      operators = List.filled_by(size, _ => copy symbols[rng.below(symbols.size)])
      values = List.filled_by(size + 1, at => "x{number}_{at}")
      (id, usual) =
        (posted(inventor, Expression { values, operators }.text()), by_hand(hidden, operators))
      others = all_groupings(size).filter(it => it != usual)
      for reader in [copy ann, copy bo] { give_reading(reader, id, usual) }
      give_reading(cy, id, if number < 40 { others[rng.below(others.size)] } else { usual })
    }

    tab = ann.open_tab("/propose")
    search_in(tab)
    expect scores(tab) == ["40 of 900 readings differ"]
    expect tab.is_visible("No table scores lower than 40.")
  })
}

test "a search that isn't certain says so, and its table saves with the score that it gave"
    with test_tabs {
  set_time_limit(5m)
  play(() => {
    language = largest_language()
    tab = language.ann.open_tab("/propose")
    search_in(tab)
    verdict = tab.texts(css(".adviser span"))
    tab.click("Improve it")
    expect tab.is_visible("No single move would lower the score.")
    tab.type("Name", "Found")
    tab.click("Propose this table")

    leader = language.ann.send(Server.standings.all()).entries[0].details
    floor = language.asked.sum(asked => {
      counts = asked.readings.map(one => asked.readings.count(it => it == one))
      asked.readings.size - (counts.max() else 0)
    })

    expect leader.title == "Found"
    expect verdict
      == ["Best found: {language.score(leader.levels)}. No table can score lower than {floor}."]
  })
}
