// The bench as its callers see it. It works the rig only through the rig's own methods, so all of
// the rig's rules hold whatever it does.
import shared_state { Visitor }
import ./history { History, Outcome }
import ./load { Load }
import ./nameplate { Nameplate, Serial }
import ./point { Point }
import ./refusal { Refusal }
import ./rig { Rig }
import ./sequence { Sequence }
import ./test_report { TestReport }
import ./timing { Target, Terms }
import ./units { Seconds }

const max_points = 32
const tests_kept = 10

pub type Bench {
  pub readonly rig: Rig,
  pub readonly plan: List<Point> = [],
  sequence: Sequence? = none,  // This is none between tests.
  history: History<TestReport> = History(tests_kept),
}

pub fn Bench.new(seed: Int) -> Bench { Bench { rig: Rig(seed) } }

pub fn Bench.visit_tables(edit self, edit visitor: Visitor) {
  @rig.visit_tables(edit visitor)
  @history.visit_tables(edit visitor)
}

// ## Working the rig by hand

// A test always has the output on and a run in progress, so the rig refuses these four during one.
pub fn Bench.connect(edit self, plate: Nameplate) { @rig.connect(plate) }
pub fn Bench.disconnect(edit self, serial: Serial) { @rig.disconnect(serial) }
pub fn Bench.set_load(edit self, load: Load) { @rig.set_load(load) }
pub fn Bench.start_run(edit self, asked: Target?) { @rig.start_run(Terms.by_hand(asked)) }

pub fn Bench.set_output(edit self, is_on: Bool) {
  if not is_on { @abort() }
  @rig.set_output(is_on)
}

pub fn Bench.abort(edit self) {
  if @is_testing() { @end_test(:aborted) } else { @rig.abort() }
}

pub fn Bench.reset(edit self) {
  @abort()
  @rig.reset()
  @plan.clear()
}

// ## The plan

pub fn Bench.add_point(edit self, point: Point) {
  if @is_testing() { fail Refusal.busy }
  if @plan.size >= max_points { fail Refusal.plan_full }
  if point.load.power() == 0 { fail Refusal.no_power }
  if not @rig.can_take(point.load) { fail Refusal.overcurrent }
  @plan.push(point)
}

pub fn Bench.clear_plan(edit self) {
  if @is_testing() { fail Refusal.busy }
  @plan.clear()
}

// ## Tests

pub data TestProgress { number: Int, point: Int }

pub fn Bench.is_testing(self) -> Bool { @sequence is not none }

// Returns none if no test is in progress.
pub fn Bench.test_progress(self) -> TestProgress? {
  sequence = try @sequence
  TestProgress { number: @history.next_number, point: sequence.points_done() + 1 }
}

// Returns the test's number.
pub fn Bench.start_test(edit self) -> Int {
  if @rig.progress() is not none { fail Refusal.busy }
  if @rig.meters.is_empty() { fail Refusal.row_empty }
  if @plan.is_empty() { fail Refusal.plan_empty }
  if not @plan.all(point => @rig.can_take(point.load)) { fail Refusal.overcurrent }
  @start_next_run(Sequence())
  @history.next_number
}

// Time stops at the end of each of a test's runs, so that the next one starts at that instant.
pub fn Bench.advance(edit self, elapsed: Seconds) {
  var left = elapsed
  while @is_testing() and @rig.progress() is some(run) and run.time_left <= left {
    left -= run.time_left
    @finish_run()
  }

  @rig.advance(left)
}

pub fn Bench.test_report(self, number: Int) -> TestReport {
  if @test_progress()?.number == number { fail Refusal.test_running }
  match @history.outcome(number) {
    some(:finished(report)) => report
    some(:aborted) => fail Refusal.test_aborted
    none => fail Refusal.no_test
  }
}

fn Bench.start_next_run(edit self, take sequence: Sequence) {
  point = @plan[sequence.points_done()]
  @rig.set_load(point.load)
  @rig.set_output(true)
  @rig.start_run(Terms { factor: point.factor, precision: :of_limit(sequence.share) })
  @sequence = sequence
}

fn Bench.finish_run(edit self) {
  run = @rig.progress() else panic("a test always has a run in progress")
  var sequence = @sequence.take() else panic("a test is in progress")
  @rig.advance(run.time_left)
  sequence.record(run.number, @rig.report(run.number))
  if sequence.points_done() < @plan.size {
    @start_next_run(sequence)
  } else {
    @end_test(:finished(sequence.report))
  }
}

fn Bench.end_test(edit self, take outcome: Outcome<TestReport>) {
  @sequence = none
  @history.record(outcome)
  @rig.set_output(false)
  @rig.set_load(Load {})
}
