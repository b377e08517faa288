import server/scenarios { TestClient, anonymous }
import ../share/precedence { levels_from }
import ./account { joined }
import ./expressions { inventor_of_arithmetic }
import ./main { play }
import ./people { invited }

with scenarios

// Three tables for the operators of `inventor_of_arithmetic`.
pub const school = "right ^; left *; left + -"
pub const smalltalk = "left + - * ^"
pub const apl = "right + - * ^"

pub fn details(title: Str, table_text: Str) -> Details {
  Details { title, reason: "", levels: levels_from(table_text) }
}

pub fn proposed(author: TestClient, title: Str, table_text: Str) -> Text {
  author.send(Server.proposals.propose(details(title, table_text)))
}

fn withdraw_as(person: TestClient, id: Str, seen: Details) {
  person.send(Server.proposals.withdraw(Seen.of(Shown { id, details: seen })))
}

test "anyone who is signed in can propose a table, and only they can revise it" {
  play(() => {
    (inventor, ann) = (inventor_of_arithmetic(), joined("ann"))
    expect proposed(anonymous(), "School", school) fails e and e.kind is :signed_out
    id = proposed(ann, "School", school)
    revision = Server.proposals.revise(id, Edit.of(details("School", school), details("APL", apl)))
    for other in [joined("bo"), inventor] {
      expect other.send(revision) fails e and e.message == "Only its author can revise a table."
    }

    expect ann.send(revision) == details("APL", apl)
  })
}

test "a table can be withdrawn by its author, a moderator or the inventor" {
  play(() => {
    (inventor, ann, bo) = (inventor_of_arithmetic(), joined("ann"), joined("bo"))
    for allowed in [copy ann, invited("mo", :moderator).0, inventor] {
      id = proposed(ann, "School", school)
      expect withdraw_as(bo, id, details("School", school)) fails e and e.kind is :forbidden
      withdraw_as(allowed, id, details("School", school))
      expect withdraw_as(ann, id, details("School", school)) fails e
        and e.message == "That table has been withdrawn."
    }
  })
}

test "a screen that's behind can't overwrite or withdraw a newer revision" {
  play(() => {
    (inventor, ann, first) = (inventor_of_arithmetic(), joined("ann"), details("Mine", school))
    id = proposed(ann, "Mine", school)
    _ = ann.send(Server.proposals.revise(id, Edit.of(first, details("Mine", apl))))
    late = Server.proposals.revise(id, Edit.of(first, details("Mine", smalltalk)))
    expect ann.send(late) fails e and e.code == "changed_elsewhere"
    expect withdraw_as(inventor, id, first) fails e and e.code == "changed_elsewhere"
  })
}

test "a table has to place just the operators that are listed" {
  play(() => {
    ann = joined("ann")
    expect ann.send(Server.proposals.propose(Details {
      title: "None",
      reason: "",
      levels: [],
    })) fails e and e.message == "There are no operators to put in order yet."

    _ = inventor_of_arithmetic()
    for table_text in ["left + - *", "left + - * ^ /"] {
      expect proposed(ann, "Stale", table_text) fails e
        and e.message.contains("operators have changed")
    }
  })
}

test "one person can have up to 10 tables" {
  play(() => {
    (inventor, ann) = (inventor_of_arithmetic(), joined("ann"))
    for number in 1..=10 { _ = proposed(ann, "Try {number}", school) }
    expect proposed(ann, "One more", school) fails e and e.message.contains("up to 10 tables")
    _ = proposed(inventor, "Theirs", school)
  })
}
