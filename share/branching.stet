// Going through all tables, by trying one pair of operators after another both ways. A branch is
// dropped as soon as even its best hopes can't beat the best table so far.
import ./deductions { Known }
import ./questions { Question, rung_score }
import ./rungs { Win }

pub data Best { rungs: List<Size>, score: Int }

// Puts any better table that it finds in `best`, and returns a score that no table is below. That's
// the best score itself, unless the steps ran out.
pub fn explore(questions: [Question], edit best: Best, steps: Int) -> Int {
  proved require questions.all(it => it.is_sound(best.rungs.size))
  claim best.rungs.size == old best.rungs.size
  claim every rungs: List<Size> {
    if rungs.size == best.rungs.size { result <= rung_score(questions, rungs) }
  }

  var steps_left = steps
  explore_from(Known(best.rungs.size), questions, edit best, edit steps_left)
}

fn explore_from(known: Known, questions: [Question], edit best: Best, edit steps_left: Int) -> Int {
  proved require best.rungs.size == known.size() and questions.all(it => it.is_sound(known.size()))
  claim best.rungs.size == known.size()
  claim every rungs: List<Size> {
    if known.allows(rungs) { result <= rung_score(questions, rungs) }
  }

  hope = least_score(questions, known)
  if hope >= best.score or steps_left <= 0 { return hope }
  steps_left -= 1
  win = open_win(questions, known) else {
    best = Best { rungs: known.rungs(), score: hope }
    return hope
  }

  // allow(deep-input): Each call settles another of the pairs, and there are at most 576.
  with_it = explore_from(known.given(win), questions, edit best, edit steps_left)
  min(with_it, explore_from(known.given(win.reversed()), questions, edit best, edit steps_left))
}

// The score if every expression could have its best hope at once.
pub fn least_score(questions: [Question], known: Known) -> Int {
  proved require questions.all(it => it.is_sound(known.size()))
  claim every rungs: List<Size> {
    if known.allows(rungs) { result <= rung_score(questions, rungs) }
  }

  questions.sum(it => it.best_hope(known)?.surprises else it.total)
}

// A win that one of those hopes needs, and that isn't known yet.
fn open_win(questions: [Question], known: Known) -> Win? {
  proved require questions.all(it => it.is_sound(known.size()))

  for question in questions {
    hope = question.best_hope(known) else continue
    if hope.wins.first_where(win => not known.has(win)) is some(win) { return win }
  }

  none
}
