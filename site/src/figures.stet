// Shares of a whole, as a number and as a bar.
import ../../share/poll { Poll }

// Rounds to the nearest, but gives 0 and 100 only for none and all.
pub fn percent(part: Int, whole: Int) -> Int {
  if part == 0 { return 0 }
  if part == whole { return 100 }
  ((200 * part + whole) / (2 * whole)).clamp(1, 99)
}

expect [percent(0, 0), percent(0, 3), percent(1, 3), percent(2, 3), percent(3, 3)]
  == [0, 0, 33, 67, 100]

expect [percent(1, 500), percent(499, 500)] == [1, 99]

// The percentage of its readers who gave the most common reading.
pub fn agreement(poll: Poll) -> Int { percent(poll.commonest()?.count else 0, poll.reader_count) }

// Screen readers skip it, so put the same figure in words nearby.
pub view Bar(part: Int, whole: Int, is_warm: Bool = false) {
  <div class="bar" class.warm={is_warm} aria-hidden="true">
    <div style.width="{percent(part, whole)}%"></div>
  </div>
}
