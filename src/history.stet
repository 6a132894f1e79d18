// How the latest runs ended. Runs are numbered from 1.
import shared_state { Table, Visitor }
import ./run { Report }

const max_outcomes = 1000

pub type Outcome = finished(Report) | aborted

pub type History { pub readonly next_number: Int = 1, outcomes: Table<Int, Outcome> = Table() }
  // It has just the last 1,000 runs that have ended.
  claim every number: Int {
    @outcomes.has(number) == (max(1, @next_number - 1000) <= number < @next_number)
  }

  claim @next_number >= 1

pub fn History.new() -> History { History {} }

pub fn History.visit_tables(edit self, edit visitor: Visitor) { @outcomes.visit(edit visitor) }

pub fn History.record(edit self, take outcome: Outcome) {
  claim @has_added(old self, outcome)

  @outcomes.put(@next_number, outcome)
  @outcomes.remove(@next_number - max_outcomes)
  @next_number += 1
}

pub fn History.outcome(self, number: Int) -> read Outcome? {
  claim (result is not none) == (max(1, @next_number - 1000) <= number < @next_number)

  @outcomes.get(number)
}

// ## For claims

// One more run has ended, with this outcome.
pub spec fn History.has_added(self, earlier: History, outcome: Outcome) -> Bool {
  @next_number == earlier.next_number + 1 and @outcome(earlier.next_number) == outcome
}

// No run's outcome has changed, though it may have become too old to keep.
pub spec fn History.agrees_with(self, earlier: History) -> Bool {
  every number in 1..earlier.next_number {
    @outcome(number) is none or @outcome(number) == earlier.outcome(number)
  }
}
