// The polls in the form that the search works on, with each grouping as the wins that it needs.
import ./deductions { Known }
import ./poll { Poll, Tally, differing, tallied_score }
import ./precedence { Level, bracket }
import ./rungs { Win, stands_for, wins_in }

// A grouping that someone gave, and how many readings differ from it.
pub data Choice { wins: List<Win>, surprises: Int }

// The commonest choice comes first. A table that gives none of them surprises all `total` readers.
pub data Question { choices: List<Choice>, total: Int }

pub spec fn Question.is_sound(self, operator_count: Int) -> Bool {
  @choices.all(it => it.surprises <= @total and it.wins.all(win => win.is_among(operator_count)))
    and every i in 0..@choices.size, j in i..@choices.size {
      @choices[i].surprises <= @choices[j].surprises
    }
}

pub fn Question.surprised_by(self, rungs: [Size]) -> Int {
  proved require @is_sound(rungs.size)

  @choices.first_where(it => it.wins.all(win => win.holds(rungs)))?.surprises else @total
}

// The commonest choice that hasn't been ruled out.
pub fn Question.best_hope(self, known: Known) -> read Choice? {
  proved require @is_sound(known.size())
  claim every rungs: List<Size> {
    if known.allows(rungs) { (result?.surprises else @total) <= @surprised_by(rungs) }
  }

  @choices.first_where(it => not it.wins.any(win => known.rules_out(win)))
}

// How many more readers gave its commonest grouping than its next.
fn Question.margin(self) -> Int {
  (@choices.get(1)?.surprises else @total) - (@choices.first()?.surprises else @total)
}

pub spec fn rung_score(questions: [Question], rungs: [Size]) -> Int {
  require questions.all(it => it.is_sound(rungs.size))

  questions.sum(it => it.surprised_by(rungs))
}

// The clearest majorities come first.
pub fn questions_of(polls: [Poll], listed: [Text]) -> List<Question> {
  claim result.all(it => it.is_sound(listed.size))
  claim every levels: List<Level>, rungs: List<Size> {
    if stands_for(rungs, levels, listed) {
      rung_score(result, rungs) == tallied_score(levels, polls)
    }
  }

  polls.map(poll => question_of(poll, listed)).sorted_by(question => -question.margin())
}

fn question_of(poll: Poll, listed: [Text]) -> Question {
  require poll.tallies.all(it => it.count > 0)
  claim result.is_sound(listed.size)
  claim every levels: List<Level>, rungs: List<Size> {
    if stands_for(rungs, levels, listed) {
      result.surprised_by(rungs)
        == differing(poll.tallies, bracket(levels, poll.expression.operators))
    }
  }

  choices = poll.tallies.map(given => Choice {
    wins: wins_in(given.grouping, poll.expression.operators, listed),
    surprises: poll.tallies.sum(it => if it.grouping != given.grouping { it.count } else { 0 }),
  })

  Question {
    choices: choices.sorted_by(it => it.surprises),
    total: poll.tallies.sum(it => it.count),
  }
}
