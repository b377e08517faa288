// "Find the best table". It's given only the polls of the expressions that count.
import ./annealing { anneal }
import ./branching { Best, explore, least_score }
import ./deductions { Known }
import ./guesses { settled_by }
import ./levels { fitted, places_just }
import ./poll { Poll, score, tallied_score }
import ./precedence { Level }
import ./questions { Question, questions_of, rung_score }
import ./rungs { Win, levels_of, number_of, rungs_of, stands_for }
import ./suggestion { suggest }
import ./symbols { max_listed_operators }

// No table scores lower than `floor`. That's `score` itself if the search is certain.
pub data Finding { levels: List<Level>, score: Int, floor: Int }

pub fn Finding.verdict(self) -> Text {
  if @floor == @score { return "No table scores lower than {@floor}." }
  "Best found: {@score}. No table can score lower than {@floor}."
}

// A hurried search does just enough to be certain wherever it has to be.
pub type Effort = hurried | full

// `rivals` are tables that the answer has to match or beat.
pub fn find_best(
  arrangement: List<Level>,
  rivals: [List<Level>],
  polls: [Poll],
  listed: [Text],
  effort: Effort,
) -> Finding {
  require Set.of(listed).size == listed.size and are_counted(polls, listed)
  claim every other: List<Level> { result.floor <= tallied_score(other, polls) } by {
    prove stands_for(rungs_of(other, listed), other, listed)
  }

  claim result.score == tallied_score(result.levels, polls)
  claim rivals.all(rival => result.score <= tallied_score(rival, polls))
  claim result.levels == arrangement
    or (result.score < tallied_score(arrangement, polls) and places_just(result.levels, listed))
  claim suggest(result.levels, polls) is none

  questions = questions_of(polls, listed)
  start = lowest(arrangement, rivals, polls)
  var best = Best { rungs: rungs_of(start, listed), score: score(start, polls) }
  floor = search(questions, edit best, is_small(polls), effort)
  found = lowest(start, [levels_of(best.rungs, listed)], polls)
  levels = polished(found, arrangement, polls, listed)
  reached = score(levels, polls)
  Finding {
    levels,
    score: reached,
    floor: if floor == reached { floor } else { least_score(questions, Known(listed.size)) },
  }
}

fn lowest(first: List<Level>, others: [List<Level>], polls: [Poll]) -> List<Level> {
  claim tallied_score(result, polls) <= tallied_score(first, polls)
  claim others.all(other => tallied_score(result, polls) <= tallied_score(other, polls))

  other = others.min_by(it => score(it, polls)) else return first
  if score(other, polls) < score(first, polls) { other } else { first }
}

// The first branch gives each expression its commonest grouping, if one table can give them all. It
// takes at most a step for each pair of operators, and one more.
const steps_for_one_branch = max_listed_operators * max_listed_operators + 1

// The example has 19 pairs of operators within its expressions. Those can be settled in at most
// 2^19 ways, and five operators have 9,002 tables. Each way or table takes at most two steps.
const steps_for_a_small_search = 1 << 20

pub fn is_small(polls: [Poll]) -> Bool {
  sizes = polls.map(poll => poll.expression.operators.size)
  used(polls).size <= 5 or sizes.sum(size => size * (size - 1) / 2) <= 19
}

fn used(polls: [Poll]) -> Set<Text> { Set.of(polls.flat_map(poll => poll.expression.operators)) }

// Returns a score that no table is below. The work is counted and not timed, so that a slow device
// does all of it. A step or a round takes longer the more groupings people have given.
fn search(questions: [Question], edit best: Best, must_finish: Bool, effort: Effort) -> Int {
  proved require questions.all(it => it.is_sound(best.rungs.size))
  claim best.rungs.size == old best.rungs.size
  claim every rungs: List<Size> {
    if rungs.size == best.rungs.size { result <= rung_score(questions, rungs) }
  }

  steps = if must_finish { steps_for_a_small_search } else { steps_for_one_branch }
  floor = explore(questions, edit best, steps)
  if floor == best.score or effort is :hurried { return floor }

  groupings = questions.sum(it => it.choices.size)
  anneal(questions, edit best, 2 + 12_000 / (groupings + 1_000))
  explore(questions, edit best, 5_000_000 / (groupings + 100))
}

// Takes `found` if it beats the arrangement, and then "Improve it" for as long as that helps.
fn polished(
  found: List<Level>,
  arrangement: List<Level>,
  polls: [Poll],
  listed: [Text],
) -> List<Level> {
  proved require listed.all_distinct(symbol => symbol) and are_counted(polls, listed)
  claim tallied_score(result, polls) <= tallied_score(found, polls)
  claim result == arrangement
    or (tallied_score(result, polls) < tallied_score(arrangement, polls)
      and places_just(result, listed))
  claim suggest(result, polls) is none

  var levels = copy arrangement
  if score(found, polls) < score(arrangement, polls) {
    levels = resembling(arrangement, found, polls, listed)
  }

  while suggest(levels, polls) is some(better) {
    levels = resembling(arrangement, better.levels, polls, listed)
  }

  levels
}

// A table that brackets the counted expressions as `found` does, and as many other pairs as it can
// as the arrangement does. Pairs of unused operators go first, so nothing can have ruled them out.
fn resembling(
  arrangement: [Level],
  found: List<Level>,
  polls: [Poll],
  listed: [Text],
) -> List<Level> {
  proved require listed.all_distinct(symbol => symbol) and are_counted(polls, listed)
  claim tallied_score(result, polls) == tallied_score(found, polls) and places_just(result, listed)

  (rungs, in_use) = (rungs_of(arrangement, listed), used(polls))
  unused = listed.filter(symbol => not in_use.has(symbol))
  known = settled_by(found, polls, listed)
    .given_all(wins_among(unused, rungs, listed))
    .given_all(wins_among(listed, rungs, listed))
  fitted(levels_of(known.rungs(), listed), listed)
}

// How the table settles each pair of these operators.
fn wins_among(symbols: [Text], rungs: [Size], listed: [Text]) -> List<Win> {
  require rungs.size == listed.size
  claim result.all(win => win.is_among(listed.size))

  symbols.flat_map(x => symbols.map(y => {
    win = Win { winner: number_of(x, listed), loser: number_of(y, listed), side: :left }
    if win.holds(rungs) { win } else { win.reversed() }
  }))
}

fn are_counted(polls: [Poll], listed: [Text]) -> Bool {
  polls.all(poll => poll.counts() and poll.expression.operators.all(it => listed.has(it)))
}
