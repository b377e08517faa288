import tasks
import server/scenarios { TestClient, anonymous, kill, start }
import ./account { joined }
import ./expressions { inventor_of_arithmetic, posted }
import ./main { play }

with scenarios

// The two ways to read `a + b * c`.
pub const leftward: Grouping = :pair(:pair(:value, :value), :value)
pub const rightward: Grouping = :pair(:value, :pair(:value, :value))

pub fn give_reading(reader: TestClient, id: Str, grouping: Grouping) {
  reader.send(Server.readings.give(id, grouping))
}

fn camps_seen_by(reader: TestClient, id: Str) -> List<Text> {
  detail = reader.send(Server.readings.of_expression(id))
  detail.camps.map(
    camp => "{camp.grouping.text(detail.expression)}: {camp.names.sorted().join(" ")}"
  )
}

test "other people's readings show only after your own, even for the inventor" {
  play(() => {
    inventor = inventor_of_arithmetic()
    (sum, other) = (posted(inventor, "a + b * c"), posted(inventor, "a - b - c"))
    for name in ["ann", "bo"] { give_reading(joined(name), sum, rightward) }
    give_reading(inventor, other, leftward)
    expect camps_seen_by(inventor, sum).is_empty()
    expect inventor.send(Server.readings.of_expression(sum)).reader_count == 2

    give_reading(inventor, sum, leftward)
    expect camps_seen_by(inventor, sum) == ["a + (b * c): ann bo", "(a + b) * c: The inventor"]
  })
}

test "a reading is final, and outlasts a crash" {
  play(() => {
    (sum, ann) = (posted(inventor_of_arithmetic(), "a + b * c"), joined("ann"))
    give_reading(ann, sum, leftward)
    kill()
    start([])
    expect give_reading(ann, sum, rightward) fails e and e.message.contains("it's final")
    expect camps_seen_by(ann, sum) == ["(a + b) * c: ann"]
  })
}

test "a reading that doesn't fit is refused, and shows nothing" {
  play(() => {
    (sum, ann) = (posted(inventor_of_arithmetic(), "a + b * c"), joined("ann"))
    give_reading(joined("bo"), sum, leftward)
    for misfit in [Grouping.value, :pair(:value, :value), :pair(leftward, :value)] {
      expect give_reading(ann, sum, misfit) fails e and e.message.contains("don't fit")
    }

    expect camps_seen_by(ann, sum).is_empty()
    expect give_reading(ann, "nothing", leftward) fails e and e.kind is :not_found
    expect give_reading(anonymous(), sum, leftward) fails e and e.kind is :signed_out
  })
}

test "an expression stays once it has been read" {
  play(() => {
    inventor = inventor_of_arithmetic()
    sum = posted(inventor, "a + b * c")
    give_reading(joined("ann"), sum, leftward)
    expect inventor.send(Server.expressions.remove(sum)) fails e
      and e.message == "Someone has read that expression, so it has to stay."
  })
}

test "when people read at once, each from two devices, each is counted once" {
  play(() => {
    simulate(only: [], () => {
      sum = posted(inventor_of_arithmetic(), "a + b * c")
      readers = ["ann", "bo", "cy"].map(name => joined(name))
      replies = tasks.map_index(6, i => {
        readers[i % 3].post_call(
          Server.readings.give(sum, if i < 3 { leftward } else { rightward })
        )
      })

      expect replies.count(reply => reply.status() < 300) == 3
      expect readers[0].send(Server.readings.of_expression(sum)).reader_count == 3
    })
  })
}

test "if a reading races with its expression's removal, just one of them happens" {
  play(() => {
    simulate(only: [], () => {
      (inventor, ann) = (inventor_of_arithmetic(), joined("ann"))
      sum = posted(inventor, "a + b * c")
      replies = tasks.map_index(2, i => match i {
        0 => ann.post_call(Server.readings.give(sum, leftward))
        else => inventor.post_call(Server.expressions.remove(sum))
      })

      expect replies.count(reply => reply.status() < 300) == 1
    })
  })
}

test "a reading is saved once, even if the server crashes or its disk fails" {
  play(() => {
    (sum, ann) = (posted(inventor_of_arithmetic(), "a + b * c"), joined("ann"))
    same_call = ann.with_header("idempotency-key", "first-reading")
    _ = simulate(() => same_call.post_call(Server.readings.give(sum, leftward)))
    give_reading(same_call, sum, leftward)
    expect camps_seen_by(ann, sum) == ["(a + b) * c: ann"]
  })
}
