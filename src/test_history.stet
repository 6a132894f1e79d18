// How the latest tests ended. They're numbered from 1. A report can take hours to make, so only
// later reports push it out.
import ./test_report { TestReport }
import ./outcome { Outcome }

const tests_kept = 10

// Every command copies the history. Its reports are frozen so that the copy shares them.
data Finished { number: Int, report: Frozen<TestReport> }

pub type TestHistory {
  pub readonly next_number: Int = 1,
  finished: List<Finished> = [],  // The oldest is first.
}
  claim @next_number >= 1 and @finished.size <= 10
  claim every i, test in @finished {
    1 <= test.number <= @next_number - (@finished.size - i)
      and every earlier in 0..i { @finished[earlier].number < test.number }
  }

pub fn TestHistory.new() -> TestHistory { TestHistory {} }

pub fn TestHistory.record(edit self, take outcome: Outcome<TestReport>) {
  claim @has_added(old self, outcome) and @keeps_reports_of(old self)

  if outcome is :finished(report) {
    if @finished.size == tests_kept { _ = @finished.remove(0) }
    @finished.push(Finished { number: @next_number, report: Frozen.of(report) })
  }

  @next_number += 1

  // A report that was dropped is older than the ten that are left.
  prove if outcome is :finished(_) and (old @finished).size == 10 {
    @count_finished_after((old @finished)[0].number) >= 10
  } by {
    reports_are_counted(self, 10, (old @finished)[0].number, @next_number)
  }
}

// The last 10 tests to end all have an outcome, and an earlier one can only have a report.
pub fn TestHistory.outcome(self, number: Int) -> Outcome<TestReport>? {
  claim if max(1, @next_number - 10) <= number < @next_number {
    result is not none
  } else {
    result != some(:aborted)
  }

  if @finished.first_where(test => test.number == number) is some(test) {
    return :finished(test.report.value)
  }

  // If one this recent had finished, its report would still be here.
  if max(1, @next_number - tests_kept) <= number < @next_number { :aborted } else { none }
}

// ## For claims

// One more has ended, with this outcome.
pub spec fn TestHistory.has_added(
  self,
  earlier: TestHistory,
  outcome: Outcome<TestReport>,
) -> Bool {
  @next_number == earlier.next_number + 1 and @outcome(earlier.next_number) == outcome
}

// No outcome has changed, and a report is gone only if there are ten of later tests.
pub spec fn TestHistory.keeps_reports_of(self, earlier: TestHistory) -> Bool {
  @next_number >= earlier.next_number and every number in 1..earlier.next_number {
    if @outcome(number) is some(outcome) {
      outcome == earlier.outcome(number)
    } else {
      not earlier.has_finished(number) or @count_finished_after(number) >= 10
    }
  }
}

spec fn TestHistory.count_finished_after(self, number: Int) -> Int {
  range_list(number + 1, @next_number).count(later => @has_finished(later))
}

spec fn TestHistory.has_finished(self, number: Int) -> Bool {
  1 <= number < @next_number and @outcome(number) is some(:finished(_))
}

// The oldest `count` reports lie between `number` and `end`, so at least that many finished there.
proof fn reports_are_counted(history: TestHistory, count: Int, number: Int, end: Int) {
  require 0 <= count <= history.finished.size
  require every test in history.finished[..count] { number < test.number < end }
  decreases max(0, end - number)
  claim range_list(number + 1, end).count(later => history.has_finished(later)) >= count

  if count > 0 {
    is_last = history.finished[count - 1].number == end - 1
    reports_are_counted(history, if is_last { count - 1 } else { count }, number, end - 1)
  }
}
