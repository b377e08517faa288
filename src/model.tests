// Takes generated steps on the server and on plain lists, which are written from NOTES.md. After
// each one, everybody has to be sent the scores and the readings that the lists give.
import calls { Edit, Seen }
import server/scenarios { Reply, TestClient, kill, start }
import ../share/grouping { Grouping, all_groupings }
import ../share/precedence { Level, Side, by_hand }
import ./expressions
import ./main { play }
import ./operators
import ./people { invited }
import ./proposals { Details, Shown }
import ./readings
import ./standings { Part, Split }
import ./scenes/steps { inventor_of_arithmetic, posted }

type Person = inventor | mo | ann
type Symbol = Int where 0 <= it <= 3
type Choice = Int where 0 <= it <= 4

// Each listed operator goes on the level that's chosen for it, and each level has a side.
data Order { levels: [Symbol; 4], sides: [Side; 4] }

// A Choice picks one of the things that there are, going round if there are fewer.
type Step =
  | list_or_remove(Symbol)
  | post(Symbol, Symbol, Symbol?)
  | take_down(Choice)
  | give(Person, Choice, Choice)
  | propose(Person, Order)
  | revise(Person, Choice, Order)
  | withdraw(Person, Choice)
  | crash

type Steps = List<Step> where it.size <= 10

const symbols: List<Text> = ["+", "-", "*", "^"]

data Question { id: Text, operators: List<Text>, readings: List<(Person, Grouping)> = [] }

// `earlier` has the question and the reader of each reading that there was when it was saved.
data Suggested { id: Text, author: Person, details: Details, earlier: List<(Text, Person)> }

data Model {
  clients: List<TestClient>,
  listed: List<Text>,
  questions: List<Question> = [],
  tables: List<Suggested> = [],
  posts: Int = 0,
}

fn Model.take_step(edit self, step: Step) {
  inventor = copy @clients[Int(Person.inventor)]
  match step {
    :list_or_remove(at) => @list_or_remove(symbols[at])
    :post(first, second, third) => {
      var used = [copy symbols[first], copy symbols[second]].list()
      if third is some(at) { used.push(symbols[at]) }
      @post(used)
    }
    :take_down(choice) => if not @questions.is_empty() {
      at = choice % @questions.size
      is_done = is_accepted(inventor.post_call(Server.expressions.remove(@questions[at].id)))
      expect is_done == @questions[at].readings.is_empty()
      if is_done { _ = @questions.remove(at) }
    }
    :give(person, choice, way) => if not @questions.is_empty() {
      edit question = @questions[choice % @questions.size]
      ways = all_groupings(question.operators.size)
      given = ways[way % ways.size]
      is_done =
        is_accepted(@clients[Int(person)].post_call(Server.readings.give(question.id, given)))
      expect is_done == not question.is_read_by(person)
      if is_done { question.readings.push((person, given)) }
    }
    :propose(person, order) => if not @listed.is_empty() {
      details = @details(order)
      id = @clients[Int(person)].send(Server.proposals.propose(details))
      @tables.push(Suggested { id, author: person, details, earlier: @given_so_far() })
    }
    :revise(person, choice, order) => if not @tables.is_empty() and not @listed.is_empty() {
      (details, given) = (@details(order), @given_so_far())
      edit table = @tables[choice % @tables.size]
      is_done = is_accepted(
        @clients[Int(person)].post_call(
          Server.proposals.revise(table.id, Edit.of(table.details, details))
        )
      )
      expect is_done == (person == table.author)
      if is_done {
        is_afresh = @listed.any(
          x => @listed.any(
            y => by_hand(table.details.levels, [x, y]) != by_hand(details.levels, [x, y])
          )
        )
        if is_afresh { table.earlier = given }
        table.details = details
      }
    }
    :withdraw(person, choice) => if not @tables.is_empty() {
      at = choice % @tables.size
      seen = Seen.of(Shown { id: @tables[at].id, details: @tables[at].details })
      is_done = is_accepted(@clients[Int(person)].post_call(Server.proposals.withdraw(seen)))
      expect is_done == (person == @tables[at].author or person is not :ann)
      if is_done { _ = @tables.remove(at) }
    }
    :crash => {
      kill()
      start([])
    }
  }
}

fn Model.list_or_remove(edit self, symbol: Text) {
  inventor = @clients[Int(Person.inventor)]
  if not @listed.has(symbol) {
    inventor.send(Server.operators.add(symbol, "back again"))
    return @listed.push(symbol)
  }

  is_done = is_accepted(inventor.post_call(Server.operators.remove(symbol)))
  expect is_done == not @questions.any(it => it.operators.has(symbol))
  if is_done { @listed.retain(it => it != symbol) }
}

fn Model.post(edit self, used: List<Text>) {
  @posts += 1
  text = "n{@posts} " + used.map(symbol => "{symbol} x").join(" ")
  inventor = @clients[Int(Person.inventor)]
  if used.all(symbol => @listed.has(symbol)) {
    @questions.push(Question { id: posted(inventor, text), operators: used })
  } else {
    expect posted(inventor, text) fails e and e.kind is :invalid
  }
}

fn Model.details(self, order: Order) -> Details {
  levels = List.filled_by(4, level => Level {
    symbols: @listed.filter(it => order.levels[symbols.find(it) else panic("unknown")] == level),
    side: order.sides[level],
  })

  Details { title: "A table", reason: "", levels: levels.filter(it => not it.symbols.is_empty()) }
}

// A refusal has to be one that says why, and not a fault of the server's.
fn is_accepted(reply: Reply) -> Bool {
  expect reply.status() < 500
  reply.status() < 300
}

fn Question.is_read_by(self, person: Person) -> Bool { @readings.any(it => it.0 == person) }

fn Model.score(self, person: Person, levels: [Level]) -> Int {
  @questions
    .filter(it => it.is_read_by(person))
    .sum(it => it.readings.count(((_, given)) => given != by_hand(levels, it.operators)))
}

fn Model.given_so_far(self) -> List<(Text, Person)> {
  @questions.flat_map(question => question.readings.map(((reader, _)) => (question.id, reader)))
}

fn Model.part(self, person: Person, table: Suggested, is_earlier: Bool) -> Part {
  var part = Part { score: 0, total: 0 }
  for question in @questions.filter(it => it.is_read_by(person)) {
    for (reader, given) in question.readings {
      if table.earlier.has((question.id, reader)) != is_earlier { continue }
      part.total += 1
      if given != by_hand(table.details.levels, question.operators) { part.score += 1 }
    }
  }

  part
}

fn Model.expect_replies(self, person: Person) {
  client = @clients[Int(person)]
  scores = @tables.map(it => (it.id, @score(person, it.details.levels)))
  ranked = scores
    .sorted_by(it => it.1)
    .map(((id, score)) => (id, score, 1 + scores.count(it => it.1 < score)))
  sent = client.send(Server.standings.all())
  expect sent.entries.map(it => (it.id, it.score, it.place)) == ranked
  expect sent.symbols == @listed
  expect sent.polls.map(it => (it.id, it.reader_count))
    == @questions.map(it => (it.id, it.readings.size))

  for table in @tables {
    split = Split {
      when_saved: @part(person, table, is_earlier: true),
      later: @part(person, table, is_earlier: false),
    }

    own = client.send(Server.standings.with_split(table.id))
    expect own.standings == sent and own.split == split
  }

  for question in @questions {
    camps = client.send(Server.readings.of_expression(question.id)).camps
    expect camps.is_empty() == not question.is_read_by(person)
    for camp in camps {
      expect camp.names.size == question.readings.count(it => it.1 == camp.grouping)
      expect camp.tables.map(it => it.id)
        == @tables
          .filter(it => by_hand(it.details.levels, question.operators) == camp.grouping)
          .map(it => it.id)
    }
  }
}

fn expect_agreement(steps: [Step]) {
  play(() => {
    clients: List<TestClient> = [
      inventor_of_arithmetic(),
      invited("mo", :moderator).0,
      invited("ann").0,
    ]
    var model = Model { clients, listed: symbols }
    for step in opening + steps {
      model.take_step(step)
      for person in Person.all { model.expect_replies(person) }
    }
  })
}

const school = Order { levels: [2, 2, 1, 0], sides: [:right, :left, :left, :left] }

// So that even a few steps have readings and a table to act on.
const opening: List<Step> = [
  :post(0, 2, none),
  :give(:ann, 0, 0),
  :give(:mo, 0, 1),
  :propose(:ann, school),
]

test "the server agrees with plain lists" (steps: Steps) with scenarios {
  set_time_limit(5m)
  expect_agreement(steps)
}

test "an operator that's listed again goes back to its place, unless the table was revised"
    with scenarios {
  expect_agreement([
    :propose(:mo, school),
    :list_or_remove(3),
    :revise(:mo, 1, school),
    :list_or_remove(3),
    :post(2, 3, none),
    :give(:ann, 1, 0),
    :crash,
  ])
}

test "only a revision that brackets differently moves the later readings" with scenarios {
  expect_agreement([
    :give(:inventor, 0, 1),
    :revise(:ann, 0, school),
    :list_or_remove(3),
    :revise(:ann, 0, school),
    :list_or_remove(3),
    :revise(:ann, 0, school),
    :post(3, 3, none),
    :give(:mo, 1, 0),
  ])
}
