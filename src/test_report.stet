// What a test found. It has its own copy of all that it shows, so it outlasts the row, the plan and
// the runs.
import ./point { Point }
import ./reading { Reading }

// The reading that stands for a meter at a point, and the number of the run that gave it.
pub data Finding { run: Int, reading: Reading }

// The findings are in row order.
pub data PointReport { point: Point, findings: List<Finding> }

// Every command copies the test in progress. Its points are frozen so that the copy shares them.
pub data TestReport { points: List<Frozen<PointReport>> = [] }
