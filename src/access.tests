import server/access_test { Customer }
import server/scenarios { TestClient, anonymous }
import server/two_worlds
import ../share/precedence { bracket, levels_from }
import ./account { joined, signed_in }
import ./example
import ./expressions
import ./main { play }
import ./operators
import ./people { invited }
import ./proposals { Shown }
import ./readings
import ./reset
import ./scenes/steps {
  details, give_reading, inventor_of_arithmetic, leftward, posted, proposed, rightward,
}
import ./scenes/stories { apl, school, smalltalk }

// This fails if a user can see or change what's another's, or use what's only for staff. It finds
// each export by itself. What the app is meant to share is listed here.
test "each route keeps users apart" with scenarios {
  set_time_limit(5m)
  access_test.run(play_with_operators, set_up_users, [
    :shared("/_calls/account/join"),
    :shared("/_calls/reset/*"),
    :shared("/_calls/language/description"),
    :shared("/_calls/operators/list"),
    :shared("/_calls/expressions/list"),
    :shared("/_calls/readings/*"),
    :shared("/_calls/standings/*"),
  ])
}

// The test above lets a `:shared` route send anything. This one plays a scene twice, changing only
// a secret, and fails if any route then sends an outsider something different.
test "only staff can tell what a member's email address is" with scenarios {
  set_time_limit(5m)
  two_worlds.run(play, worlds => {
    (admin, (bo, _)) = (signed_in("admin"), invited("bo"))
    _ = worlds.secretly_either(
      owner: admin,
      outsiders: [bo, anonymous()],
      () => admin.post_call(Server.people.invite("Ann", "ann@example.com", :contributor)),
      () => admin.post_call(Server.people.invite("Ann", "amy@example.com", :contributor)),
    )

    // The test can't make up arguments for these.
    expect give_reading(bo, "nothing", leftward) fails _
    expect posted(bo, "a + b * c") fails _
    expect bo.send(Server.operators.reword("+", calls.Edit.of("add", "join"))) fails _
  })
}

// Bo and the inventor have read another expression, but not the one that Ann reads. Her reading
// decides which of Bo's tables leads.
test "nothing tells someone how an expression was read until they've read it" with scenarios {
  set_time_limit(5m)
  two_worlds.run(play, except: ["POST /_calls/readings/give"], worlds => {
    (inventor, ann, bo) = (inventor_of_arithmetic(), joined("ann"), joined("bo"))
    (sum, other) = (posted(inventor, "a + b * c"), posted(inventor, "a - b - c"))
    for reader in [copy inventor, copy ann, copy bo] { give_reading(reader, other, leftward) }
    table_id = proposed(bo, "School", school)
    _ = proposed(bo, "Smalltalk", smalltalk)
    _ = worlds.secretly_either(
      owner: ann,
      outsiders: [bo, inventor, anonymous()],
      () => ann.post_call(Server.readings.give(sum, leftward)),
      () => ann.post_call(Server.readings.give(sum, rightward)),
    )

    for outsider in [copy bo, copy inventor, anonymous()] { try_refused_writes(outsider) }

    // A reading that's accepted is meant to reveal the others, but one that's refused isn't.
    expect give_reading(bo, sum, :value) fails _
    expect give_reading(bo, other, rightward) fails _
    _ = (posted(inventor, "x + y * z"), proposed(inventor, "APL", apl))
    revision = calls.Edit.of(details("School", school), details("School", apl))
    revised = bo.send(Server.proposals.revise(table_id, revision))
    spare = proposed(bo, revised.title, apl)
    bo.send(Server.proposals.withdraw(calls.Seen.of(Shown { id: spare, details: revised })))
  })
}

// Fifteen people have read a long expression in three ways, one of them is disabled, and Ann breaks
// the tie. The outsiders have each role, and each has a table whose place she decides.
test "a reading stays hidden with a long expression, a crowd of readers, or a moderator looking"
    with scenarios {
  set_time_limit(5m)
  two_worlds.run(play, except: ["POST /_calls/readings/give"], worlds => {
    (inventor, ann, bo) = (inventor_of_arithmetic(), joined("ann"), joined("bo"))
    ((mo, _), (leaver, leaver_id)) = (invited("mo", :moderator), invited("leaver"))
    (long, other) = (posted(inventor, "a - b * c ^ d ^ e + f"), posted(inventor, "a - b - c"))
    ways = [school, smalltalk, apl].map(it => bracket(levels_from(it), ["-", "*", "^", "^", "+"]))
    for number in 1..15 {
      give_reading(joined("reader{number}"), long, ways[number % 3])
    }

    give_reading(leaver, long, ways[0])
    for reader in [copy bo, copy mo, copy inventor] { give_reading(reader, other, leftward) }
    outsiders = [copy bo, copy mo, copy inventor, anonymous()]
    tables = [
      proposed(bo, "School", school),
      proposed(mo, "Smalltalk", smalltalk),
      proposed(inventor, "APL", apl),
    ]
    _ = worlds.secretly_either(
      owner: ann,
      outsiders: outsiders,
      () => ann.post_call(Server.readings.give(long, ways[0])),
      () => ann.post_call(Server.readings.give(long, ways[1])),
    )

    mo.send(Server.people.set_disabled(leaver_id, true))
    for outsider in outsiders {
      expect give_reading(outsider, long, leftward) fails _
      expect outsider.send(Server.expressions.remove(long)) fails _
      try_refused_writes(outsider)
    }

    _ = mo.send(
      Server.proposals.revise(
        tables[1],
        calls.Edit.of(details("Smalltalk", smalltalk), details("Smalltalk", school)),
      )
    )
    mo.send(Server.proposals.withdraw(calls.Seen.of(Shown {
      id: tables[0],
      details: details("School", school),
    })))
  })
}

// two_worlds finds no arguments that these accept, so the scene has their refusals compared.
fn try_refused_writes(outsider: TestClient) {
  expect outsider.send(Server.example.load()) fails _
  expect outsider.send(Server.reset.set_password("a guess", "a-password")) fails _
}

// List what a lower role may use after `except`, so that a route that's added later is refused too.
const only_for_the_inventor = """
  /_calls/people/* /_calls/example/* /_calls/language/* /_calls/operators/* /_calls/expressions/*
  except /_calls/people/list /_calls/people/invite /_calls/people/withdraw /_calls/people/set_disabled
  /_calls/language/description /_calls/operators/list /_calls/expressions/list
  """

fn play_with_operators(scene: fn()) {
  play(() => {
    _ = inventor_of_arithmetic()
    scene()
  })
}

// This is called for each of two users, on one server. If the test can't make an export work, it
// prints a line to add here, and a release waits for that.
fn set_up_users(name: Str) -> Customer {
  (user, signed_out, admin) = (joined(name), joined("old-{name}"), signed_in("admin"))
  expect signed_out.post("/_calls/sign_out", "").status() == 204
  ((clerk, _), (leaver, leaver_id)) =
    (invited("clerk-{name}", :moderator), invited("left-{name}", :moderator))
  admin.send(Server.operators.add(name, "a passing idea"))
  admin.send(Server.operators.remove(name))
  give_reading(user, posted(admin, "{name} + b * c"), leftward)
  _ = posted(admin, "{name} - y - z")
  for author in [copy user, copy leaver] { _ = proposed(author, name, school) }
  id = proposed(user, "{name} draft", school)
  _ = user.send(
    Server.proposals.revise(
      id,
      calls.Edit.of(details("{name} draft", school), details("{name} final", apl)),
    )
  )
  user.send(Server.proposals.withdraw(calls.Seen.of(Shown {
    id,
    details: details("{name} final", apl),
  })))

  Customer {
    people: [user],
    staff: [copy admin, copy clerk],  // They may see every user's data.
    staff_only: [
      "/_calls/people/*",
      "/_calls/example/*",
      "/_calls/language/* except /_calls/language/description",
      "/_calls/operators/* /_calls/expressions/* except /_calls/operators/list /_calls/expressions/list",
    ],
    refused: [(signed_out, "/_calls/account/my_name"), (clerk, only_for_the_inventor)],
    leavers: [(leaver, admin.new_call(Server.people.set_disabled(leaver_id, true)))],
  }
}
