// How far a test has got, which decides what it runs next.
import ./meter { Meter }
import ./point { Point }
import ./rig { Rig }
import ./run { RunResult }
import ./test_report { are_from_results_of, are_true_of, Finding, PointReport, TestReport }
import ./timing { Share }

pub type Sequence {
  pub readonly report: TestReport = TestReport {},  // This has the points that are finished.
  pub readonly share: Share = :tenth,  // What the present run aims for.
  findings: List<Finding> = [],  // These are from earlier runs at the present point.
}
  claim every finding in @findings { finding is :measured(_, _) }

pub fn Sequence.new() -> Sequence { Sequence {} }

pub fn Sequence.points_done(self) -> Size { @report.points.size }

// The present point's number, counting from 1.
pub fn Sequence.point_number(self) -> Int { @points_done() + 1 }

// Takes in a finished run, and moves on to a finer one or to the next point.
pub fn Sequence.record_run(edit self, number: Int, run_result: RunResult) {
  claim @has_recorded_run(old self, number, run_result)

  findings = List.filled_by(run_result.readings.size, place => {
    if @findings.get(place) is some(earlier) and not earlier.is_unsure(run_result.factor) {
      earlier
    } else {
      Finding.measured(number, run_result.readings[place])
    }
  })

  is_in_doubt = findings.any(finding => finding.is_unsure(run_result.factor))
  if is_in_doubt and finer_than(@share) is some(share) {
    @share = share
    @findings = findings
  } else {
    @finish_point(Point { load: run_result.load, factor: run_result.factor }, findings)
  }
}

// Moves on to the next point, with what the finished runs have found at this one.
pub fn Sequence.leave_point(edit self, point: Point, meters: [Meter]) {
  claim (old self).is_kept_in(@report) and @is_at_first_run()

  if @findings.is_empty() {
    @finish_point(point, meters.map(meter => Finding.unmeasured(meter.plate)))
  } else {
    @finish_point(point, @findings)
  }
}

fn Sequence.finish_point(edit self, point: Point, take findings: List<Finding>) {
  @report.points.push(Frozen.of(PointReport { point, findings }))
  @share = :tenth
  @findings = []
}

table finer_than(share: Share) -> Share? {
  :tenth      => :hundredth
  :hundredth  => :thousandth
  :thousandth => none
}

// ## For claims

spec fn Sequence.has_recorded_run(
  self,
  earlier: Sequence,
  number: Int,
  run_result: RunResult,
) -> Bool {
  has_moved_on = @points_done() == earlier.points_done() + 1
  findings = if has_moved_on { @report.points[earlier.points_done()].findings } else { @findings }

  // A meter's finding is its first reading that isn't unsure, or else its last.
  are_right = findings.size == run_result.readings.size and every place, finding in findings {
    if earlier.findings.get(place) is some(first) and not first.is_unsure(run_result.factor) {
      finding == first
    } else {
      finding == :measured(number, run_result.readings[place])
    }
  }

  // The row runs again just while some meter is unsure, and at most twice.
  if earlier.share is not :thousandth
      and any finding in findings { finding.is_unsure(run_result.factor) } {
    are_right and @report == earlier.report and @share.divisor == earlier.share.divisor * 10
  } else {
    are_right and has_moved_on and @is_at_first_run()
  }
}

pub spec fn Sequence.is_at_first_run(self) -> Bool { @share is :tenth and @findings.is_empty() }

// The report ends at the present point. It has every reading so far, unchanged, and no others.
pub spec fn Sequence.is_kept_in(self, report: TestReport) -> Bool {
  last = report.points.last() else return false
  report.points == @report.points + [last]
    and if @findings.is_empty() {
      every finding in last.findings { finding is :unmeasured(_) }
    } else {
      last.findings == @findings
    }
}

// It's partway through the plan, and all that it has found is true of the row.
pub spec fn Sequence.is_true_of(self, meters: [Meter], plan: [Point]) -> Bool {
  @points_done() < plan.size
    and @report.is_true_of(meters, plan)
    and (@findings.is_empty() or are_true_of(@findings, meters, plan[@points_done()]))
}

pub spec fn Sequence.is_from_results_of(self, bench_rig: Rig) -> Bool {
  @report.is_from_results_of(bench_rig) and are_from_results_of(@findings, bench_rig)
}

// Each point has up to three runs. This counts the one in progress.
pub spec fn Sequence.most_runs_left(self, plan: [Point]) -> Int {
  runs_done_at_point = match @share {
    :tenth => 0
    :hundredth => 1
    :thousandth => 2
  }

  3 * (plan.size - @points_done()) - runs_done_at_point
}
