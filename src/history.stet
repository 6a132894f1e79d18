// How the latest runs ended. They're numbered from 1.
import shared_state { Table, Visitor }

pub type Outcome<T> = finished(T) | aborted

pub type History<T: Copy + Owned + Equal> {
  pub readonly capacity: Size,
  pub readonly next_number: Int = 1,

  // One command can end all of a test's runs. Freezing them keeps them out of its caller's memory.
  outcomes: Table<Int, Frozen<Outcome<T>>> = Table(),
} where capacity >= 1
  // It has just the last `capacity` that have ended.
  claim every number: Int {
    @outcomes.has(number) == (max(1, @next_number - @capacity) <= number < @next_number)
  }

  claim @next_number >= 1

pub fn History.new<T: Copy + Owned + Equal>(capacity: Size) -> History<T> { History { capacity } }

pub fn History.visit_tables(edit self, edit visitor: Visitor) { @outcomes.visit(edit visitor) }

pub fn History.record(edit self, take outcome: Outcome<T>) {
  claim @has_added(old self, outcome)

  @outcomes.put(@next_number, Frozen.of(outcome))
  @outcomes.remove(@next_number - @capacity)
  @next_number += 1
}

pub fn History.outcome(self, number: Int) -> read Outcome<T>? {
  claim (result is not none) == (max(1, @next_number - @capacity) <= number < @next_number)

  (try @outcomes.get(number)).value
}

// ## For claims

// One more has ended, with this outcome.
pub spec fn History.has_added(self, earlier: History<T>, outcome: Outcome<T>) -> Bool {
  @next_number == earlier.next_number + 1 and @outcome(earlier.next_number) == outcome
}

// No outcome has changed, though it may have become too old to keep.
pub spec fn History.agrees_with(self, earlier: History<T>) -> Bool {
  @next_number >= earlier.next_number and every number in 1..earlier.next_number {
    @outcome(number) is none or @outcome(number) == earlier.outcome(number)
  }
}
