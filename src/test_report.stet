// What a test found. It has its own copy of all that it shows, so it outlasts the row, the plan and
// the runs.
import ./load { Load }
import ./meter { Meter }
import ./nameplate { Factor, Nameplate, Serial }
import ./point { Point }
import ./reading { Reading, Verdict }
import ./rig { Rig }

// The reading that stands for a meter at a point, and the number of the run that gave it. A meter
// is unmeasured at a point that the test left before any run there had finished.
pub type Finding = measured(run: Int, reading: Reading) | unmeasured(Nameplate)

pub fn Finding.plate(self) -> read Nameplate {
  match self {
    :measured(_, reading) => reading.plate
    :unmeasured(plate) => plate
  }
}

pub fn Finding.verdict(self, factor: Factor) -> Verdict {
  match self {
    :measured(_, reading) => reading.verdict(factor)
    :unmeasured(_) => :unsure
  }
}

pub fn Finding.is_unsure(self, factor: Factor) -> Bool {
  claim result == not (self is :measured(_, reading) and reading.verdict(factor) is :pass | :fail)

  @verdict(factor) is :unsure
}

// The findings are in row order.
pub data PointReport { point: Point, findings: List<Finding> }

// Every command copies the test in progress. Its points are frozen so that the copy shares them.
pub data TestReport { points: List<Frozen<PointReport>> = [] }

// The meters that were tested. A meter's place is its position in this list.
pub fn TestReport.serials(self) -> List<Serial> {
  @points[0].findings.map(finding => finding.plate().serial)
}

pub fn PointReport.verdict(self, place: Size) -> Verdict { @findings[place].verdict(@point.factor) }

pub fn TestReport.verdict(self, place: Size) -> Verdict {
  require every point in @points { place < point.findings.size }
  claim (result is :pass) == every point in @points { point.verdict(place) is :pass }
  claim (result is :fail) == any point in @points { point.verdict(place) is :fail }

  if @points.any(point => point.verdict(place) is :fail) { return :fail }
  if @points.any(point => point.verdict(place) is :unsure) { :unsure } else { :pass }
}

// Returns the numbers of the points where the meter got this verdict.
pub fn TestReport.points_with(self, place: Size, verdict: Verdict) -> List<Int> {
  var numbers = List<Int>()
  for i, point in @points {
    if point.verdict(place) == verdict { numbers.push(i + 1) }
  }

  numbers
}

// ## For claims

spec fn Finding.is_true_of(self, meter: Meter, load: Load) -> Bool {
  match self {
    :measured(_, reading) => reading.is_true_of(meter, load)
    :unmeasured(plate) => plate == meter.plate
  }
}

// Each meter has a finding, which is true of it at this point's load.
pub spec fn are_true_of(findings: [Finding], meters: [Meter], point: Point) -> Bool {
  findings.size == meters.size
    and every i, meter in meters { findings[i].is_true_of(meter, point.load) }
}

// As far as it goes, it has the plan's points in order, and is true of the row at each.
pub spec fn TestReport.is_true_of(self, meters: [Meter], plan: [Point]) -> Bool {
  @points.size <= plan.size and every i, done in @points {
    done.point == plan[i] and are_true_of(done.findings, meters, plan[i])
  }
}

pub spec fn TestReport.adds_measured_points_to(self, earlier: TestReport) -> Bool {
  @points.size >= earlier.points.size and every i, point in @points {
    if i < earlier.points.size {
      point == earlier.points[i]
    } else {
      every finding in point.findings { finding is :measured(_, _) }
    }
  }
}

pub spec fn are_from_results_of(findings: [Finding], bench_rig: Rig) -> Bool {
  every place, finding in findings {
    if finding is :measured(run, reading) { bench_rig.has_given(run, place, reading) }
  }
}

pub spec fn TestReport.is_from_results_of(self, bench_rig: Rig) -> Bool {
  every point in @points { are_from_results_of(point.findings, bench_rig) }
}

pub proof fn test_verdicts_are_deserved(
  report: TestReport,
  meters: [Meter],
  plan: [Point],
  place: Size,
) {
  require report.is_true_of(meters, plan), report.points.size == plan.size, place < meters.size

  spec meter = meters[place]

  // A meter passes only if its reading at every point of the plan is inside that point's limit.
  claim if report.verdict(place) returns :pass {
    every i, point in plan {
      report.points[i].findings[place] is :measured(_, reading)
        and reading.error.units.abs() + reading.uncertainty.units
          < meter.plate.limit_at(point.factor).units
    }
  }

  // A meter that's bad at any point never passes, and one that's good at them all never fails.
  spec is_good = every point in plan {
    meter.hidden_error(point.load).abs() < meter.plate.limit_at(point.factor).units
  }

  claim if report.verdict(place) returns verdict {
    if is_good { verdict is not :fail } else { verdict is not :pass }
  }
}
