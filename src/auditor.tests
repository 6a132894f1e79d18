// An auditor who has only the replies holds results and reports to the rules. It works out limits,
// targets and verdicts for itself, and mustn't borrow the bench's code for those.
import ./bench { Bench }
import ./helpers { field, number, seed }
import ./load { Load }
import ./meter { Meter }
import ./nameplate { Nameplate }
import ./point { Point }
import ./timing { Target }
import ./units { kilowatt_hour, Percent, Thousandths }

fn Bench.send(edit self, lines: Str) -> Text { helpers.send(edit self, lines) }

// Returns a percentage from the reply, in parts per million.
fn parts_per_million(reply: Str, name: Str) -> Int {
  (Percent.read(field(reply, name)) else panic("not a percentage")).units
}

fn time_remaining(reply: Str) -> Thousandths {
  Thousandths.read(field(reply, "remaining")) else panic("not a time")
}

// ## Runs

// Makes a twin of the meter away from the bench, and counts its flashes for 100,000,000 kWh.
fn true_error(plate: Nameplate, bench_seed: Int, load: Load) -> Int {
  flashes = Meter(plate, bench_seed, load, 0).total_flashes(i128(kilowatt_hour) * 100_000_000)
  Int(flashes / plate.constant / 100) - 1_000_000
}

// Holds one line of a result to the rules. `truth`, `limit` and `target` are in parts per million.
fn audit_line(line: Str, plate: Nameplate, truth: Int, limit: Int, target: Int) {
  error = parts_per_million(line, "error")
  uncertainty = parts_per_million(line, "uncertainty")
  expect field(line, "serial") == plate.serial
  expect parts_per_million(line, "limit") == limit
  expect (error - truth).abs() <= uncertainty <= target

  ratio = F64(number(line, "flashes")) / F64(plate.constant) / (F64(number(line, "counts")) / 1e6)
  expect ((ratio - 1) * 1e6 - F64(error)).abs() < 0.500001

  verdict = field(line, "verdict")
  expect verdict is "pass" | "fail" | "unsure"
  expect (verdict == "pass") == (error.abs() + uncertainty < limit)
  expect (verdict == "fail") == (error.abs() - uncertainty >= limit)
  expect verdict != if truth.abs() < limit { "fail" } else { "pass" }
}

// Runs the row, which should be at this load. Returns the result, once each line has been audited.
fn Bench.audited_run(
  edit self,
  bench_seed: Int,
  row: [Nameplate],
  load: Load,
  asked: Target?,
) -> Text {
  started = @send(if asked is some(target) { "RUN {target}" } else { "RUN" })

  // At a tiny load, this would take thousands of SKIPs.
  @advance(time_remaining(started))
  reply = @send("RESULT {field(started, "run")}")
  lines = reply.lines()
  expect lines[0]
    == "OK voltage={load.voltage} current={load.current} phase={load.phase} lines={row.size}"
  expect lines.size == 1 + row.size
  for i, plate in row {
    target = asked?.units else (plate.limit.units / 10)
    audit_line(lines[1 + i], plate, true_error(plate, bench_seed, load), plate.limit.units, target)
  }

  reply
}

fn settings_for(load: Load) -> Text {
  "VOLTAGE {load.voltage}\nCURRENT {load.current}\nPHASE {load.phase}"
}

// One more meter joins the row, before or after the load changes, and then the row is run.
data Stage { plate: Nameplate, load: Load, is_connected_first: Bool, asked: Target? }
type Stages = List<Stage> where 1 <= it.size <= 8

test "every number in a result keeps the rules" (bench_seed: Int, stages: Stages) {
  var bench = Bench(bench_seed), row = List<Nameplate>()
  for i, stage in stages {
    plate = Nameplate { ..stage.plate, serial: "M{i}" }
    row.push(plate)
    var load = stage.load
    for connected in row { load.current = min(load.current, connected.rating) }

    connect = "CONNECT {plate.serial} {plate.constant} {plate.rating} {plate.limit}"
    setup = if stage.is_connected_first {
      "CURRENT 0\n{connect}\n{settings_for(load)}"
    } else {
      "{settings_for(load)}\n{connect}"
    }

    expect bench.send("OUTPUT OFF\n{setup}\nOUTPUT ON") == "OK"
    if load.power() == 0 {
      expect bench.send("RUN") fails :no_power
    } else {
      _ = bench.audited_run(bench_seed, row, load, stage.asked)
    }
  }
}

test "a full row keeps the rules at two loads, and some meters are good at only one" {
  var bench = Bench(seed)
  row = List.filled_by(256, i => Nameplate {
    serial: "M{i}",
    constant: 10_000,
    rating: 60,
    limit: 0.5,
  })

  for plate in row { _ = bench.send("CONNECT {plate.serial} 10000 60 0.5") }

  var results = List<List<Text>>()
  for load in [
    Load { voltage: 230, current: 60 },
    Load { voltage: 110, current: 0.1, phase: -60 },
  ] {
    _ = bench.send("{settings_for(load)}\nOUTPUT ON")
    reply = bench.audited_run(seed, row, load, none)
    expect ["error=-", "error=0", "=pass", "=fail", "=unsure"].all(word => reply.contains(word))
    results.push(reply.lines()[1..].map(line => field(line, "verdict")))
  }

  expect any i in 0..256 { results[0][i] == "pass" and results[1][i] == "fail" }
}

// ## Tests

// Takes the run in progress to its end in two steps. Returns its number and its meters' lines.
fn Bench.watch_run(edit self, cut: u8) -> (Int, List<Text>) {
  status = @send("STATUS")
  remaining = time_remaining(status)
  first_step = remaining.div(255, :down) * Int(cut)
  @advance(first_step)
  @advance(remaining - first_step)
  run = number(status, "run")
  (run, @send("RESULT {run}").lines()[1..].map(line => "{line}"))
}

// How many runs a caller waits for at a point. It sends NEXT partway through any further one.
type Patience = Int where 0 <= it <= 3

fn Bench.cut_run_short(edit self, cut: u8) {
  status = @send("STATUS")
  @advance(time_remaining(status).div(256, :down) * Int(cut))
  expect @send("NEXT") == "OK"
  expect @send("RESULT {field(status, "run")}") fails :run_aborted
}

// Audits each run at the test's present point. Returns what each meter's report should say of it.
fn Bench.audited_point(
  edit self,
  bench_seed: Int,
  row: [Nameplate],
  point: Point,
  cut: u8,
  patience: Patience,
) -> List<Text> {
  load = point.load
  settings = "voltage={load.voltage} current={load.current} phase={load.phase}"
  limits = row.map(plate => plate.limit.units * point.factor.units / 1000)
  var findings = limits.map(limit => {
    "run=none {settings} error=none uncertainty=none limit={Percent.units(limit)} verdict=unsure"
  })

  for runs_done, divisor in [10, 100, 1000] {
    if not findings.any(finding => finding.ends_with("unsure")) { break }
    if runs_done == patience {
      @cut_run_short(cut)
      break
    }

    (run, lines) = @watch_run(cut)
    for i, plate in row {
      truth = true_error(plate, bench_seed, load)
      audit_line(lines[i], plate, truth, limits[i], max(2, limits[i] / divisor))
      if findings[i].ends_with("unsure") {
        findings[i] = "run={run} {settings} " + lines[i].words().list()[3..].join(" ")
      }
    }
  }

  findings
}

type Plates = List<Nameplate> where 1 <= it.size <= 8
type Points = List<Point> where 1 <= it.size <= 6

fn audit_test(
  bench_seed: Int,
  plates: [Nameplate],
  points: [Point],
  cut: u8,
  patience: fn(Size) -> Patience,
) {
  var bench = Bench(bench_seed), plan = List<Point>()
  row = List.filled_by(plates.size, i => Nameplate { ..plates[i], serial: "M{i}" })
  for plate in row { bench.connect(plate) }
  for wanted in points {
    var point = wanted
    for plate in row { point.load.current = min(point.load.current, plate.rating) }
    line = "POINT {point.load.voltage} {point.load.current} {point.load.phase} {point.factor}"
    if point.load.power() == 0 {
      expect bench.send(line) fails :no_power
    } else {
      plan.push(point)
      expect bench.send(line) == "OK point={plan.size}"
    }
  }

  if plan.is_empty() { return }
  _ = bench.send("TEST")

  // The hurried bench takes all the time after the last NEXT in one step.
  var hurried = copy bench, findings = List<List<Text>>()
  for i, point in plan {
    findings.push(bench.audited_point(bench_seed, row, point, cut, patience(i)))
    if patience(i) < 3 { hurried = copy bench }
  }

  hurried.advance(9_000_000_000_000_000)
  for place, plate in row {
    reply = bench.send("REPORT 1 {plate.serial}")
    expect reply.lines().size == 1 + plan.size
    for i, line in reply.lines()[1..] { expect line == "point={i + 1} {findings[i][place]}" }
    expect (field(reply, "verdict") == "pass")
      == findings.all(lines => lines[place].ends_with("=pass"))
    expect hurried.send("REPORT 1 {plate.serial}") == reply
  }

  for line in ["REPORT 1", "STATUS", "METERS"] { expect hurried.send(line) == bench.send(line) }
}

test "a test's runs keep the rules, and give the same report in one step as in many" (
  bench_seed: Int,
  plates: Plates,
  points: Points,
  cut: u8,
) {
  audit_test(bench_seed, plates, points, cut, _ => 3)
}

test "a report has just what the finished runs found, wherever NEXT is sent" (
  bench_seed: Int,
  plates: Plates,
  points: Points,
  cut: u8,
  patience: [Patience; 6],
) {
  audit_test(bench_seed, plates, points, cut, i => patience[i])
}

// A small row seldom needs a third run, and this one needs it at each point.
test "NEXT keeps the rules in each of a point's three runs" {
  plates = List.filled(64, Nameplate { serial: "M", constant: 100_000, rating: 60, limit: 0.01 })
  point = Point { load: Load { voltage: 230, current: 5 }, factor: 0.5 }
  patience = [each(0..4), each(0..4)]
  audit_test(seed, plates, [point, point], each(0, 255), i => patience[i])
}

test "a full plan keeps the rules at the smallest and largest loads" {
  load = each(Load { voltage: 0.001, current: 0.001 }, Load { voltage: 1000, current: 1000 })
  plates = List.filled_by(64, i => Nameplate {
    serial: "M",
    constant: if i % 2 == 0 { 1 } else { 100_000 },
    rating: 1000,
    limit: if i < 2 { 10 } else { 0.01 },
  })

  audit_test(seed, plates, List.filled(32, Point { load, factor: each(0.5, 5) }), 100, _ => 3)
}
