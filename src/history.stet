// How the latest runs ended. Runs are numbered from 1.
import shared_state { Table, Visitor }
import ./run { Report }

const max_outcomes = 1000

pub type Outcome = finished(Report) | aborted

pub type History { pub readonly next_number: Int = 1, outcomes: Table<Int, Outcome> = Table() }

pub fn History.new() -> History { History {} }

pub fn History.visit_tables(edit self, edit visitor: Visitor) { @outcomes.visit(edit visitor) }

pub fn History.record(edit self, take outcome: Outcome) {
  @outcomes.put(@next_number, outcome)
  @outcomes.remove(@next_number - max_outcomes)
  @next_number += 1
}

pub fn History.outcome(self, number: Int) -> read Outcome? { @outcomes.get(number) }
