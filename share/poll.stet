// What one person may know of how an expression was read, and how tables are scored against that.
import ./expression { Expression }
import ./grouping { Grouping }
import ./precedence { Level, bracket, obeys }

pub data Tally { grouping: Grouping, count: Int }

// Until the person has given their reading, `mine` is none and `tallies` is empty. So nothing that
// is worked out from a poll can give away what they may not see.
pub data Poll {
  key id: Text,
  expression: Expression,
  reader_count: Int,
  mine: Grouping?,
  tallies: List<Tally>,
}

// An expression counts once the person has read it. Their scores, their guesses and their search go
// by just those that do.
pub fn Poll.counts(self) -> Bool { @mine is not none }

pub fn tally(readings: [Grouping]) -> List<Tally> {
  claim is_tally_of(result, readings)
  claim result.size <= readings.size

  var tallies = List<Tally>()
  for reading in readings {
    if tallies.find_where(it => it.grouping == reading) is some(at) {
      tallies[at].count += 1
    } else {
      tallies.push(Tally { grouping: reading, count: 1 })
    }
  }

  tallies
}

// Each grouping that was given is listed once, with the number of times that it was.
pub spec fn is_tally_of(tallies: [Tally], readings: [Grouping]) -> Bool {
  tallies.all_distinct(it => it.grouping)
    and tallies.all(
      it => it.count > 0 and it.count == readings.count(reading => reading == it.grouping)
    )
    and tallies.sum(it => it.count) == readings.size
    and every given: Grouping {
      differing(tallies, given) == readings.count(reading => reading != given)
    }
}

pub spec fn differing(tallies: [Tally], given: Grouping) -> Int {
  tallies.sum(it => if it.grouping != given { it.count } else { 0 })
}

pub fn Poll.grouping_under(self, levels: [Level]) -> Grouping {
  claim obeys(result, levels, @expression.operators)

  bracket(levels, @expression.operators)
}

// How many of its readings differ from the table's grouping.
pub fn Poll.surprised_by(self, levels: [Level]) -> Int {
  claim result == differing(@tallies, bracket(levels, @expression.operators))

  given = @grouping_under(levels)
  @tallies.sum(it => if it.grouping != given { it.count } else { 0 })
}

pub fn score(levels: [Level], polls: [Poll]) -> Int {
  claim result == tallied_score(levels, polls)

  polls.sum(poll => poll.surprised_by(levels))
}

pub spec fn tallied_score(levels: [Level], polls: [Poll]) -> Int {
  polls.sum(poll => differing(poll.tallies, bracket(levels, poll.expression.operators)))
}

// How many readings a score is out of.
pub fn counted(polls: [Poll]) -> Int {
  claim result == tallied_total(polls)

  polls.sum(poll => poll.tallies.sum(it => it.count))
}

pub spec fn tallied_total(polls: [Poll]) -> Int {
  polls.sum(poll => poll.tallies.sum(it => it.count))
}

pub fn Poll.commonest(self) -> Tally? { @tallies.max_by(it => it.count) }
