// How the latest runs ended. They're numbered from 1. Any later run helps to push one out, whether
// it finished or was aborted.
import shared_state { Table, Visitor }
import ./outcome { Outcome }
import ./run { RunResult }

const runs_kept = 1000

pub type RunHistory {
  pub readonly next_number: Int = 1,

  // One command can end all of a test's runs. Freezing them keeps them out of its caller's memory.
  outcomes: Table<Int, Frozen<Outcome<RunResult>>> = Table(),
}
  // It has just the last 1,000 that have ended.
  claim every number: Int {
    @outcomes.has(number) == (max(1, @next_number - 1000) <= number < @next_number)
  }

  claim @next_number >= 1

pub fn RunHistory.new() -> RunHistory { RunHistory {} }

pub fn RunHistory.visit_tables(edit self, edit visitor: Visitor) { @outcomes.visit(edit visitor) }

pub fn RunHistory.record(edit self, take outcome: Outcome<RunResult>) {
  claim @has_added(old self, outcome)

  @outcomes.put(@next_number, Frozen.of(outcome))
  @outcomes.remove(@next_number - runs_kept)
  @next_number += 1
}

pub fn RunHistory.outcome(self, number: Int) -> read Outcome<RunResult>? {
  claim (result is not none) == (max(1, @next_number - 1000) <= number < @next_number)

  (try @outcomes.get(number)).value
}

// ## For claims

// One more has ended, with this outcome.
pub spec fn RunHistory.has_added(self, earlier: RunHistory, outcome: Outcome<RunResult>) -> Bool {
  @next_number == earlier.next_number + 1 and @outcome(earlier.next_number) == outcome
}

// No outcome has changed, though it may have become too old to keep.
pub spec fn RunHistory.keeps_results_of(self, earlier: RunHistory) -> Bool {
  @next_number >= earlier.next_number and every number in 1..earlier.next_number {
    @outcome(number) is none or @outcome(number) == earlier.outcome(number)
  }
}
