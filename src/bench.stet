// The bench as its callers see it. It works the rig only through the rig's own methods, so all of
// the rig's rules hold whatever it does.
part time_steps

import shared_state { Visitor }
import ./load { Load }
import ./nameplate { Nameplate, Serial }
import ./outcome { Outcome }
import ./point { Point }
import ./refusal { Refusal }
import ./rig { Rig }
import ./run { is_sound }
import ./sequence { Sequence }
import ./test_history { TestHistory }
import ./test_report { TestReport }
import ./timing { Target, Terms }
import ./units { Seconds }

const max_points = 32

pub type Bench {
  pub readonly rig: Rig,
  pub readonly plan: List<Point> = [],
  sequence: Sequence? = none,  // This is none between tests.
  test_history: TestHistory = TestHistory(),
}
  claim @plan.size <= 32 and every point in @plan { point.load.power() > 0 }

  // A test always has a run in progress, at its present point, and the row can take every point.
  claim if @sequence is some(sequence) { @row_and_plan_match(sequence) and @run_matches(sequence) }

  // No report has a reading from a run that was cut short.
  claim if @sequence is some(sequence) { sequence.is_from_results_of(@rig) }
  claim every number: Int {
    if @test_history.outcome(number) is some(:finished(report)) { report.is_from_results_of(@rig) }
  }

  claim every method { @rig.keeps_results_of(old @rig) }
  claim every method { @keeps_reports_of(old self) }
  claim every method except [connect, disconnect, reset] { @rig.has_same_row_as(old @rig) }
  claim every method except [add_point, clear_plan, reset] { @plan == old @plan }

pub fn Bench.new(seed: Int) -> Bench { Bench { rig: Rig(seed) } }

pub fn Bench.visit_tables(edit self, edit visitor: Visitor) { @rig.visit_tables(edit visitor) }

// ## Working the rig by hand

// A test always has the output on and a run in progress, so the rig refuses these four during one.
pub fn Bench.connect(edit self, plate: Nameplate) { @rig.connect(plate) }
pub fn Bench.disconnect(edit self, serial: Serial) { @rig.disconnect(serial) }
pub fn Bench.set_load(edit self, load: Load) { @rig.set_load(load) }
pub fn Bench.start_run(edit self, asked: Target?) { @rig.start_run(Terms.by_hand(asked)) }

pub fn Bench.set_output(edit self, is_on: Bool) {
  if not is_on { @abort() }
  @rig.set_output(is_on)
}

pub fn Bench.abort(edit self) {
  claim @has_aborted_any_test_of(old self)

  if @is_testing() { @end_test(:aborted) } else { @rig.abort() }
}

pub fn Bench.reset(edit self) {
  @abort()
  @rig.reset()
  @plan.clear()
}

// ## The plan

pub fn Bench.add_point(edit self, point: Point) {
  spec is_safe = every meter in old @rig.meters { point.load.current <= meter.plate.rating }
  claim succeeds
    == (not @is_testing() and (old @plan).size < 32 and point.load.power() > 0 and is_safe)

  if @is_testing() { fail Refusal.busy }
  if @plan.size >= max_points { fail Refusal.plan_full }
  if point.load.power() == 0 { fail Refusal.no_power }
  if not @rig.can_take(point.load) { fail Refusal.overcurrent }
  @plan.push(point)
}

pub fn Bench.clear_plan(edit self) {
  if @is_testing() { fail Refusal.busy }
  @plan.clear()
}

// ## Tests

pub data TestProgress { number: Int, point: Int }

pub fn Bench.is_testing(self) -> Bool { @sequence is not none }

// Returns none if no test is in progress.
pub fn Bench.test_progress(self) -> TestProgress? {
  sequence = try @sequence
  TestProgress { number: @test_history.next_number, point: sequence.point_number() }
}

// Returns the test's number.
pub fn Bench.start_test(edit self) -> Int {
  claim succeeds
    == (old @rig.run is none and not @plan.is_empty() and (old self).has_row_for_plan())
  claim if succeeds {
    @has_started_test(old self) and result == @test_history.next_number
  }

  if @rig.run_progress() is not none { fail Refusal.busy }
  if @rig.meters.is_empty() { fail Refusal.row_empty }
  if @plan.is_empty() { fail Refusal.plan_empty }
  if not @plan.all(point => @rig.can_take(point.load)) { fail Refusal.overcurrent }
  @start_next_run(Sequence())
  @test_history.next_number
}

pub fn Bench.test_report(self, number: Int) -> TestReport {
  claim if @test_history.outcome(number) is some(:finished(report)) {
    succeeds and result == report
  } else {
    fails
  }

  if @test_progress()?.number == number { fail Refusal.test_unfinished }
  match @test_history.outcome(number) {
    some(:finished(report)) => report
    some(:aborted) => fail Refusal.test_aborted
    none => fail Refusal.no_test
  }
}

// ## How a test moves on

// A test's run ends by NEXT, in `leave_point`, or by time, in `finish_run`. Each takes the sequence
// out, tells it what happened and hands it to `go_on_with`, which starts a run or ends the test.

// Aborts the test's run in progress, and goes on from its point with the readings so far.
pub fn Bench.leave_point(edit self, named: Int?) {
  claim succeeds
    == (old @sequence is some(before) and (named is none or named == before.report.points.size + 1))
  claim if succeeds { @has_left_point_of(old self) } else { identical(self, old self) }

  var sequence = @sequence.take() else fail Refusal.not_testing
  if named is some(point) and point != sequence.point_number() {
    @sequence = sequence
    fail Refusal.wrong_point
  }

  @rig.abort()
  sequence.leave_point(@plan[sequence.points_done()], @rig.meters)
  prove sequence.report.is_true_of(@rig.meters, @plan)
  @go_on_with(sequence)
}

// Time stops at the end of each of a test's runs, so that the next one starts at that instant.
pub fn Bench.advance(edit self, elapsed: Seconds) {
  claim succeeds
  claim terminates
  claim leads_to(old self, elapsed, self)
  claim @adds_only_measured_points_to(old self)
  claim if old @sequence is none {
    @rig.source.has_advanced(old @rig.source, elapsed) and @rig.has_run_for(old @rig, elapsed)
  }

  var left = elapsed
  while @is_testing() and @rig.run_progress() is some(run) and run.time_left <= left {
    decreases @most_runs_left()
    invariant @adds_only_measured_points_to(old self)
    invariant every end: Bench {
      if leads_to(self, left, end) { leads_to(old self, elapsed, end) }
    }

    invariant if old @sequence is none { identical(self, old self) and left == elapsed }
    invariant @rig.keeps_results_of(old @rig) and @keeps_reports_of(old self)
    invariant if @is_testing() { identical(@test_history, old @test_history) }

    left -= run.time_left
    @finish_run()
  }

  @rig.advance(left)
}

fn Bench.finish_run(edit self) {
  claim succeeds and @adds_only_measured_points_to(old self)
  claim @most_runs_left() < (old self).most_runs_left()
  claim if @is_testing() { identical(@test_history, old @test_history) }

  run = @rig.run_progress() else panic("a test always has a run in progress")
  var sequence = @sequence.take() else panic("a test is in progress")
  @rig.advance(run.time_left)
  sequence.record_run(run.number, @rig.run_result(run.number))

  // Without this step, the proof takes a minute.
  prove sequence.report.is_true_of(@rig.meters, @plan)
  @go_on_with(sequence)
}

fn Bench.go_on_with(edit self, take sequence: Sequence) {
  proved require @rig.run is none and sequence.is_from_results_of(@rig)
  proved require sequence.points_done() == @plan.size or @row_and_plan_match(sequence)

  if sequence.points_done() < @plan.size {
    @start_next_run(sequence)
  } else {
    @end_test(:finished(sequence.report))
  }
}

fn Bench.start_next_run(edit self, take sequence: Sequence) {
  proved require @rig.run is none and @row_and_plan_match(sequence)
  proved require sequence.is_from_results_of(@rig)
  claim succeeds

  point = @plan[sequence.points_done()]
  @rig.set_load(point.load)
  @rig.set_output(true)
  @rig.start_run(Terms { factor: point.factor, precision: :of_limit(sequence.share) })
  @sequence = sequence
}

fn Bench.end_test(edit self, take outcome: Outcome<TestReport>) {
  proved require if outcome is :finished(report) { report.is_from_results_of(@rig) }
  claim succeeds

  @sequence = none
  @test_history.record(outcome)
  @rig.set_output(false)
  @rig.set_load(Load {})
}

// ## For claims

spec fn Bench.has_row_for_plan(self) -> Bool {
  not @rig.meters.is_empty() and every point in @plan {
    every meter in @rig.meters { point.load.current <= meter.plate.rating }
  }
}

// The row can take the plan, and the sequence is partway through that plan, on that row.
spec fn Bench.row_and_plan_match(self, sequence: Sequence) -> Bool {
  @has_row_for_plan() and sequence.is_true_of(@rig.meters, @plan)
}

// A run is in progress, with the load, the limits and the precision that the sequence calls for.
spec fn Bench.run_matches(self, sequence: Sequence) -> Bool {
  point = @plan.get(sequence.points_done()) else return false
  terms = Terms { factor: point.factor, precision: :of_limit(sequence.share) }
  @rig.run is some(run)
    and run.result.load == point.load
    and run.result.factor == point.factor
    and is_sound(run.result.readings, @rig.meters, terms)
}

spec fn Bench.most_runs_left(self) -> Int {
  if @sequence is some(sequence) { sequence.most_runs_left(@plan) } else { 0 }
}

pub spec fn Bench.has_same_tests_as(self, earlier: Bench) -> Bool {
  @sequence == earlier.sequence and @test_history.next_number == earlier.test_history.next_number
}

pub spec fn Bench.has_started_test(self, earlier: Bench) -> Bool {
  earlier.rig.run is none
    and @test_history.next_number == earlier.test_history.next_number
    and @sequence == Sequence()
}

// One more test has ended, and has left the output off and the load at zero.
spec fn Bench.has_ended_test_of(self, earlier: Bench) -> Bool {
  @sequence is none
    and @test_history.next_number == earlier.test_history.next_number + 1
    and not @rig.source.is_on
    and @rig.source.load == Load { voltage: 0, current: 0, phase: 0 }
}

pub spec fn Bench.has_aborted_any_test_of(self, earlier: Bench) -> Bool {
  if earlier.sequence is none { return @has_same_tests_as(earlier) }
  @has_ended_test_of(earlier) and @test_history.has_added(earlier.test_history, :aborted)
}

// Any test is still going, or has left a report that has the whole plan and is true of the row.
spec fn Bench.has_continued_or_finished_test_of(self, earlier: Bench) -> Bool {
  if earlier.sequence is none { return @has_same_tests_as(earlier) }
  if @is_testing() {
    return @test_history.next_number == earlier.test_history.next_number
  }

  @has_ended_test_of(earlier)
    and @test_history.outcome(earlier.test_history.next_number) is some(:finished(report))
    and report.points.size == @plan.size
    and report.is_true_of(@rig.meters, @plan)
}

// The report, as it stands now, of the test that `earlier` had in progress. That test may still be
// going, or may have finished.
spec fn Bench.report_on_test_of(self, earlier: Bench) -> TestReport? {
  if @sequence is some(sequence) { return sequence.report }
  some(:finished(report)) = @test_history.outcome(earlier.test_history.next_number) else return none
  report
}

// Time does this to any test. It keeps the points that it had, and has a reading of every meter at
// each further one.
pub spec fn Bench.adds_only_measured_points_to(self, earlier: Bench) -> Bool {
  @has_continued_or_finished_test_of(earlier)
    and if earlier.sequence is some(before) {
      @report_on_test_of(earlier) is some(report) and report.adds_measured_points_to(before.report)
    }
}

// NEXT does this. The run is aborted and what was found is kept. The test has begun its next point,
// or has finished.
pub spec fn Bench.has_left_point_of(self, earlier: Bench) -> Bool {
  before = earlier.sequence else return false
  @has_continued_or_finished_test_of(earlier)
    and @rig.has_aborted_run_of(earlier.rig)
    and @report_on_test_of(earlier) is some(report)
    and before.is_kept_in(report)
    and if @sequence is some(after) { after.is_at_first_run() }
}

pub spec fn Bench.keeps_reports_of(self, earlier: Bench) -> Bool {
  @test_history.keeps_reports_of(earlier.test_history)
}
