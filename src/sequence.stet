// How far a test has got, which decides what it runs next.
import ./point { Point }
import ./run { Report }
import ./test_report { Finding, PointReport, TestReport }
import ./timing { Share }

pub type Sequence {
  pub readonly report: TestReport = TestReport {},  // This has the points that are finished.
  pub readonly share: Share = :tenth,  // What the present run aims for.
  findings: List<Finding> = [],  // These are from earlier runs at the present point.
}

pub fn Sequence.new() -> Sequence { Sequence {} }

pub fn Sequence.points_done(self) -> Size { @report.points.size }

// Takes in a finished run, and moves on to a finer one or to the next point.
pub fn Sequence.record(edit self, number: Int, run: Report) {
  findings = List.filled_by(run.readings.size, place => {
    if @findings.get(place) is some(earlier)
        and earlier.reading.verdict(run.factor) is not :unsure {
      earlier
    } else {
      Finding { run: number, reading: run.readings[place] }
    }
  })

  is_in_doubt = findings.any(finding => finding.reading.verdict(run.factor) is :unsure)
  if is_in_doubt and finer_than(@share) is some(share) {
    @share = share
    @findings = findings
  } else {
    point = Point { load: run.load, factor: run.factor }
    @report.points.push(Frozen.of(PointReport { point, findings }))
    @share = :tenth
    @findings = []
  }
}

table finer_than(share: Share) -> Share? {
  :tenth      => :hundredth
  :hundredth  => :thousandth
  :thousandth => none
}
