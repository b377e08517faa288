// How readers settle each pair of neighboring operators. In `a + b * c`, one of the two takes `b`.
import ./grouping { Grouping }
import ./poll { Poll }

// How many times the operator on the left took the value between them, and how many times the one
// on the right did. `poll_id` is the first expression that has the pair.
pub data Contest { poll_id: Text, left: Int = 0, right: Int = 0 }

// The key is the left operator and then the right. A pair that no expression has is left out.
pub fn contests(polls: [Poll]) -> Map<(Text, Text), Contest> {
  var found = Map<(Text, Text), Contest>()
  for poll in polls {
    operators = poll.expression.operators
    for at in 0..operators.size - 1 {
      edit contest =
        found.get_or_insert((operators[at], operators[at + 1]), Contest { poll_id: poll.id })
      for tally in poll.tallies {
        if goes_left(tally.grouping, at) {
          contest.left += tally.count
        } else {
          contest.right += tally.count
        }
      }
    }
  }

  found
}

// Whether the operator `at` takes the value that it shares with the next one.
fn goes_left(grouping: Grouping, at: Int) -> Bool {
  :pair(left, right) = grouping else panic("a reading has all of its expression's operators")
  last = left.size()
  if at + 1 < last { return goes_left(left, at) }
  if at > last { return goes_left(right, at - last - 1) }
  at < last
}
