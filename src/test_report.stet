// What a test found. It has its own copy of all that it shows, so it outlasts the row, the plan and
// the runs.
import ./nameplate { Serial }
import ./point { Point }
import ./reading { Reading, Verdict }

// The reading that stands for a meter at a point, and the number of the run that gave it.
pub data Finding { run: Int, reading: Reading }

// The findings are in row order.
pub data PointReport { point: Point, findings: List<Finding> }

// Every command copies the test in progress. Its points are frozen so that the copy shares them.
pub data TestReport { points: List<Frozen<PointReport>> = [] }

// The meters that were tested. A meter's place is its position in this list.
pub fn TestReport.serials(self) -> List<Serial> {
  @points[0].findings.map(finding => finding.reading.plate.serial)
}

pub fn PointReport.verdict(self, place: Size) -> Verdict {
  @findings[place].reading.verdict(@point.factor)
}

pub fn TestReport.verdict(self, place: Size) -> Verdict {
  if @points.any(point => point.verdict(place) is :fail) { return :fail }
  if @points.any(point => point.verdict(place) is :unsure) { :unsure } else { :pass }
}

// Returns the numbers of the points where the meter got this verdict.
pub fn TestReport.points_with(self, place: Size, verdict: Verdict) -> List<Int> {
  var numbers = List<Int>()
  for i, point in @points {
    if point.verdict(place) == verdict { numbers.push(i + 1) }
  }

  numbers
}
