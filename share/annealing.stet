// Finding a good table when there are too many to go through. One operator after another is put on
// a random rung, and the rungs that please more readers are favored more and more strongly.
import random
import ./branching { Best }
import ./precedence { Side }
import ./questions { Question }
import ./rungs { Win, side_at }

// Some readers of one expression, and the wins that would please them.
data Camp { wins: List<Win>, size: Int }

// A round heats the table up, so that it can leave a dead end, and cools it over this many sweeps.
const sweeps = 100

// A round starts at this heat for each reader that an expression has on average, and ends so cold
// that a single reader matters.
const heat_per_reader = 0.3
const last_heat = 0.1

// Puts any better table that it finds in `best`. It always draws the same numbers, so the same
// readings give the same table.
pub fn anneal(questions: [Question], edit best: Best, rounds: Int) {
  claim best.rungs.size == old best.rungs.size

  camps = List.filled_by(best.rungs.size, operator => camps_with(operator, questions))
  first_heat = heat_per_reader * F64(questions.sum(it => it.total)) / F64(questions.size)
  var rng = random.new(1), now = copy best
  for sweep in 0..rounds * sweeps {
    heat = first_heat * (last_heat / first_heat).pow(F64(sweep % sweeps) / F64(sweeps))
    for operator, own in camps {
      if own.is_empty() { continue }
      pleased = pleased_by_rung(operator, own, now.rungs)
      most = pleased.max() else panic("there are rungs")
      odds = pleased.map(it => (F64(it - most) / heat).exp())
      rung = rng.weighted(odds) else panic("the best rung's odds are 1")
      now.score -= pleased[rung] - pleased[now.rungs[operator]]
      now.rungs[operator] = Size(rung)
      if now.score < best.score { best = copy now }
    }
  }
}

// The camps that moving this operator could please or surprise.
fn camps_with(operator: Size, questions: [Question]) -> List<Camp> {
  questions
    .flat_map(question => question.choices.map(it => Camp {
      wins: it.wins,
      size: question.total - it.surprises,
    }))
    .filter(camp => camp.wins.any(win => win.winner == operator or win.loser == operator))
}

// How many of the camps' readers are pleased with the operator on each rung, if the others stay.
fn pleased_by_rung(operator: Size, camps: [Camp], rungs: [Size]) -> List<Int> {
  // There's room for each operator to have a level of its own, with a gap beside it.
  rung_count = max(4 * rungs.size, rungs[operator] + 1)
  var pleased = List.filled(rung_count, 0)
  for camp in camps {
    (first, last, side) = rungs_that_please(camp, operator, rungs, rung_count) else continue
    for rung in first..=last {
      if side is none or side == side_at(rung) { pleased[rung] += camp.size }
    }
  }

  pleased
}

// The operator has to be above those that it beats and below those that beat it. It may share the
// rung of one if that groups from the win's side, and a win over itself settles its own side.
fn rungs_that_please(
  camp: Camp,
  operator: Size,
  rungs: [Size],
  rung_count: Int,
) -> (Int, Int, Side?)? {
  var first = 0, last = rung_count - 1, side: Side? = none
  for win in camp.wins {
    if win.winner == operator and win.loser == operator {
      if side == win.reversed().side { return none }
      side = win.side
    } else if win.winner == operator {
      last = min(last, rungs[win.loser] - Int(side_at(rungs[win.loser]) != win.side))
    } else if win.loser == operator {
      first = max(first, rungs[win.winner] + Int(side_at(rungs[win.winner]) != win.side))
    } else if not win.holds(rungs) {
      return none
    }
  }

  (first, last, side)
}
