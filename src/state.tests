// Compares the bench, clock and all, with a plain one that's written from README.md and NOTES.md.
// The plain one shares no code with it. It's told how long a caller's run takes, and the verdicts
// of a test's runs, and doesn't measure.
import runtime
import tasks
import ./protocol
import ./units { Millionths, Thousandths }

// Each has a limit of 0.01%, so it flashes within 0.02% of what its constant says.
table Make | constant: Int | amps: Int {
  coarse   | 1             | 1000
  weak     | 3200          | 5
  usual    | 1000          | 60
  fine     | 100_000       | 60
}

table Level | volts: Int | amps: Int | degrees: Int | twice_cosine: Int {
  nothing   | 0          | 0         | 90           | 0
  low       | 110        | 5         | -60          | 1
  middle    | 230        | 6         | 0            | 2
  high      | 1000       | 60        | 180          | 2
}

type FactorInThousandths = Int where 500 <= it <= 5000
data PlainPoint { voltage: Level, current: Level, phase: Level, factor: FactorInThousandths }

// The opening's plan has three points, so a caller may be early, late, right or outside it.
type NamedPoint = Int where 0 <= it <= 4

type Step =
  | connect(Make)
  | disconnect(Make)
  | voltage(Level)
  | current(Level)
  | phase(Level)
  | output(is_on: Bool)
  | run
  | abort
  | reset
  | skip(ms: u16)
  | longest_skip
  | point(PlainPoint)
  | clear_plan
  | test
  | next
  | next_from(NamedPoint)

fn Step.line(self) -> Text {
  match self {
    :connect(make) => "CONNECT {make.name} {make.constant} {make.amps} 0.01"
    :disconnect(make) => "DISCONNECT {make.name}"
    :voltage(level) => "VOLTAGE {level.volts}"
    :current(level) => "CURRENT {level.amps}"
    :phase(level) => "PHASE {level.degrees}"
    :output(is_on) => if is_on { "OUTPUT ON" } else { "OUTPUT OFF" }
    :run => "RUN"
    :abort => "ABORT"
    :reset => "RESET"
    :skip(ms) => "SKIP {Thousandths.units(ms)}"
    :longest_skip => "SKIP 1000000000"
    :point(point) => "POINT {point.voltage.volts} {point.current.amps} {point.phase.degrees}"
      + " {Thousandths.units(point.factor)}"
    :clear_plan => "PLAN CLEAR"
    :test => "TEST"
    :next => "NEXT"
    :next_from(point) => "NEXT {point}"
  }
}

data PlainMeter { make: Make, nanojoules: i128 = 0 }

data Dials {
  voltage: Level = :nothing,
  current: Level = :nothing,
  phase: Level = :middle,
  is_on: Bool = false,
}

// For each point that it has reached, it has every meter's verdict so far.
data PlainTest { verdicts: List<List<Text>> = [], runs_at_point: Int = 0 }

type PlainBench {
  row: List<PlainMeter> = [],
  dials: Dials = Dials {},
  settling_ms: Int = 0,
  nanojoules: i128 = 0,
  run_ms: Int = 0,           // This is 0 between runs.
  results: List<Text> = [],  // How the reply begins, for each run that has ended.
  plan: List<PlainPoint> = [],
  test: PlainTest? = none,
  reports: List<Text> = [],  // The whole reply, for each test that has ended.
}

// Returns every reason that there is to refuse the step, in order.
fn PlainBench.objections(self, step: Step) -> List<Text> {
  checks: List<(Text, Bool)> = match step {
    :connect(make) => [
      ("live", @dials.is_on),
      ("duplicate", @row.any(meter => meter.make == make)),
      ("overcurrent", @dials.current.amps > make.amps),
    ]
    :disconnect(make) => [
      ("live", @dials.is_on),
      ("no_meter", @row.all(meter => meter.make != make)),
    ]
    :voltage(_) | :phase(_) => [("busy", @run_ms > 0)]
    :current(level) => [("busy", @run_ms > 0), ("overcurrent", @is_too_much(level))]
    :run => [
      ("busy", @run_ms > 0),
      ("row_empty", @row.is_empty()),
      ("no_power", @microwatts() == 0),
    ]
    :point(point) => [
      ("busy", @test is not none),
      ("plan_full", @plan.size == 32),
      ("no_power", point.voltage.volts * point.current.amps * point.phase.twice_cosine == 0),
      ("overcurrent", @is_too_much(point.current)),
    ]
    :clear_plan => [("busy", @test is not none)]
    :test => [
      ("busy", @run_ms > 0),
      ("row_empty", @row.is_empty()),
      ("plan_empty", @plan.is_empty()),
      ("overcurrent", @plan.any(point => @is_too_much(point.current))),
    ]
    :next => [("not_testing", @test is none)]
    :next_from(point) => [
      ("not_testing", @test is none),
      ("wrong_point", @test?.verdicts.size != point),
    ]
    :output(_) | :abort | :reset | :skip(_) | :longest_skip => []
  }

  checks.filter(check => check.1).map(check => "ERR {check.0}")
}

fn PlainBench.is_too_much(self, level: Level) -> Bool {
  @row.any(meter => level.amps > meter.make.amps)
}

fn PlainBench.apply(edit self, step: Step, reply: Str) {
  before = @dials
  match step {
    :connect(make) => @row.push(PlainMeter { make })
    :disconnect(make) => @row.retain(meter => meter.make != make)
    :voltage(level) => @dials.voltage = level
    :current(level) => @dials.current = level
    :phase(level) => @dials.phase = level
    :output(is_on) => @dials.is_on = is_on
    :run => {
      length = reply.trim_prefix("OK run={@results.size + 1} remaining=")
      @run_ms = (Thousandths.read(length) else panic("the run has the wrong number")).units
    }
    :abort => {}
    :reset => {
      @dials = Dials {}
      @row.clear()
      @plan.clear()
    }
    :skip(ms) => return @pass(ms)
    :longest_skip => return @pass(1_000_000_000_000)
    :point(point) => @plan.push(point)
    :clear_plan => @plan.clear()
    :test => return @start_point(PlainTest {})
    :next | :next_from(_) => {
      @run_ms = 0
      @results.push("ERR aborted")
      return @move_on(@test.take() else panic("a test is in progress"))
    }
  }

  if @dials != before {
    @settling_ms = if @dials.is_on { 2000 } else { 0 }
  }

  if @run_ms > 0 and (step is :abort or not @dials.is_on) {
    @run_ms = 0
    @results.push("ERR aborted")
    if @test is not none { @end_test("ERR aborted") }
  }
}

fn PlainBench.start_point(edit self, take test: PlainTest) {
  point = @plan[test.verdicts.size]
  dials = Dials { voltage: point.voltage, current: point.current, phase: point.phase, is_on: true }
  if dials != @dials { @settling_ms = 2000 }
  @dials = dials
  test.verdicts.push(@row.map(_ => "unsure"))
  test.runs_at_point = 0
  @start_test_run(test)
}

fn PlainBench.start_test_run(edit self, take test: PlainTest) {
  test.runs_at_point += 1
  limit = @plan[test.verdicts.size - 1].factor / 10  // This is in parts per million.
  target = max(2, limit / [10, 100, 1000][test.runs_at_point - 1])

  // A run takes enough counts for its target, and two and a half flashes of the coarsest meter.
  coarsest = @row.map(meter => meter.make.constant).min() else panic("a test has a meter")
  counts = (1_400_000).ceil_div(target - 1) + 1
  nanojoules = counts * 3_600_000_000 + 9_000_000_000_000_000 / coarsest
  @run_ms = @settling_ms + nanojoules.ceil_div(@steady_microwatts())
  @test = test
}

fn PlainBench.follow_test_run(edit self, take test: PlainTest) {
  lines = send("RESULT {@results.size}").lines().map(line => "{line}")
  edit verdicts = test.verdicts[test.verdicts.size - 1]
  for i, edit verdict in verdicts {
    if verdict == "unsure" {
      verdict = lines[1 + i].cut_last('=').1 else panic("no verdict")
    }
  }

  if verdicts.has("unsure") and test.runs_at_point < 3 {
    @start_test_run(test)
  } else {
    @move_on(test)
  }
}

fn PlainBench.move_on(edit self, take test: PlainTest) {
  if test.verdicts.size < @plan.size { @start_point(test) } else { @end_test(@report_of(test)) }
}

fn PlainBench.report_of(self, test: PlainTest) -> Text {
  var reply = "OK points={@plan.size} lines={@row.size}"
  for place, meter in @row {
    failed = test.points_where(place, "fail")
    unsure = test.points_where(place, "unsure")
    verdict = if failed != "none" { "fail" } else if unsure != "none" { "unsure" } else { "pass" }
    reply.add("\nserial={meter.make.name} verdict={verdict} failed={failed} unsure={unsure}")
  }

  reply
}

fn PlainTest.points_where(self, place: Size, verdict: Str) -> Text {
  var list = ""
  for i, row in @verdicts {
    if row[place] == verdict { list.add(",{i + 1}") }
  }

  list.strip_prefix(",") else "none"
}

fn PlainBench.end_test(edit self, report: Str) {
  @reports.push(report)
  @test = none
  @dials = Dials {}
  @settling_ms = 0
}

fn PlainBench.pass(edit self, ms: Int) {
  if @test is none or ms < @run_ms { return @pass_at_one_load(ms) }
  later = ms - @run_ms
  @pass_at_one_load(@run_ms)
  if @test.take() is some(test) { @follow_test_run(test) }
  @pass(later)
}

fn PlainBench.pass_at_one_load(edit self, ms: Int) {
  if 0 < @run_ms <= ms { @results.push("OK {@load_fields()} lines={@row.size}\n") }
  @run_ms = max(0, @run_ms - ms)

  settling = min(ms, @settling_ms)
  @deliver_for(settling)
  @settling_ms -= settling
  @deliver_for(ms - settling)
}

fn PlainBench.deliver_for(edit self, ms: Int) {
  nanojoules = i128(@microwatts()) * ms
  @nanojoules += nanojoules
  for edit meter in @row { meter.nanojoules += nanojoules }
}

fn PlainBench.steady_microwatts(self) -> Int {
  @dials.voltage.volts * @dials.current.amps * @dials.phase.twice_cosine * 500_000
}

fn PlainBench.microwatts(self) -> Int {
  if not @dials.is_on { return 0 }
  steady = @steady_microwatts()
  if @settling_ms > 0 { steady / 2 } else { steady }
}

fn PlainBench.load_fields(self) -> Text {
  "voltage={@dials.voltage.volts}.000 current={@dials.current.amps}.000"
    + " phase={@dials.phase.degrees}.000"
}

fn PlainBench.status(self) -> Text {
  output = if @settling_ms > 0 { "settling" } else if @dials.is_on { "steady" } else { "off" }
  run = if @run_ms > 0 {
    "{@results.size + 1} remaining={Thousandths.units(@run_ms)}"
  } else {
    "none"
  }

  progress = @test.map(test => " test={@reports.size + 1} point={test.verdicts.size}") else ""
  "OK output={output} {@load_fields()} power={Millionths.units(@microwatts())}"
    + " reference={@nanojoules / 3_600_000_000} run={run}{progress}"
}

fn send(line: Str) -> Text {
  carry_out(protocol.parse(line)) catch refusal { "ERR {refusal.word}" }
}

fn expect_same_as(plain: PlainBench) {
  lines = send("METERS").lines().map(line => "{line}")
  expect lines[0] == "OK lines={plain.row.size}" and lines.size == 1 + plain.row.size
  for i, meter in plain.row {
    make = meter.make
    (plate, count) = lines[1 + i].cut_text(" flashes=")
    expect plate
      == "serial={make.name} constant={make.constant} rating={make.amps}.000 limit=0.0100"

    // It starts partway to its first flash, and its spacing is rounded.
    flashes = count?.to_float() else panic("not a number")
    nominal = F64(meter.nanojoules) / 3.6e15 * F64(make.constant)
    expect (flashes - nominal).abs() <= 1 + nominal * 0.000201
  }

  expect send("STATUS") == plain.status()
  for i, start in plain.results { expect send("RESULT {i + 1}").starts_with(start) }
  expect send("RESULT {plain.results.size + 1}")
    == if plain.run_ms > 0 { "ERR running" } else { "ERR no_run" }
  for i, report in plain.reports {
    // Any later test pushes out an aborted one, but only a finished one pushes out a report.
    pushes =
      plain.reports[i + 1..].count(later => report == "ERR aborted" or later != "ERR aborted")
    expect send("REPORT {i + 1}") == if pushes >= 10 { "ERR no_test" } else { report }
  }

  expect send("REPORT {plain.reports.size + 1}")
    == if plain.test is none { "ERR no_test" } else { "ERR running" }
  expect send("PLAN").lines().size == 1 + plain.plan.size
}

// The caller sleeps for a while, and then takes a step.
data Turn { sleep_ms: u8 = 0, step: Step }

// Random steps would seldom get as far as a run by themselves.
const opening: List<Step> = [
  :connect(:weak),
  :connect(:usual),
  :connect(:fine),
  :voltage(:high),
  :current(:low),
  :output(true),
  :run,
]

const opening_with_test: List<Step> = [
  :connect(:usual),
  :connect(:fine),
  :point(PlainPoint { voltage: :high, current: :high, phase: :middle, factor: 500 }),
  :point(PlainPoint { voltage: :high, current: :high, phase: :middle, factor: 5000 }),
  :point(PlainPoint { voltage: :high, current: :high, phase: :low, factor: 1000 }),
  :test,
]

fn compare_with_plain(seed: Int, turns: [Turn], speed: Speed = 10) {
  var plain = PlainBench {}
  with Shared = new(seed, speed) {
    for turn in turns {
      _ = tasks.sleep(Duration.from_ms(turn.sleep_ms))
      reply = send(turn.step.line())
      plain.pass(Int(turn.sleep_ms) * speed)

      objections = plain.objections(turn.step)
      if objections.is_empty() {
        expect turn.step is :run
          or reply == match turn.step {
            :point(_) => "OK point={plain.plan.size + 1}"
            :test => "OK test={plain.reports.size + 1} points={plain.plan.size}"
            else => "OK"
          }

        plain.apply(turn.step, reply)
      } else {
        expect reply == objections[0]
      }

      expect_same_as(plain)
    }
  }
}

test "the bench agrees with a plain one" (seed: Int, turns: List<Turn>) {
  compare_with_plain(seed, opening.map(step => Turn { step }) + turns)
}

test "the bench agrees with a plain one once a test has started" (seed: Int, turns: List<Turn>) {
  compare_with_plain(seed, opening_with_test.map(step => Turn { step }) + turns)
}

// Random steps would seldom end as many tests as the bench keeps.
type Ending = time | next | abort | output_off | reset
data Streak { ending: Ending, tests: StreakSize }
type StreakSize = Int where 1 <= it <= 11
type Streaks = List<Streak> where 2 <= it.size <= 6

fn Ending.steps(self) -> List<Step> {
  match self {
    :time => [:longest_skip]
    :next => [:next]
    :abort => [:abort]
    :output_off => [:output(false)]
    :reset => [:reset] + one_point_setup
  }
}

const one_point_setup: List<Step> = [
  :connect(:usual),
  :point(PlainPoint { voltage: :high, current: :high, phase: :middle, factor: 5000 }),
]

test "the bench keeps the same reports as a plain one, however its tests end" (streaks: Streaks) {
  var steps = copy one_point_setup
  for streak in streaks {
    for _ in 0..streak.tests { steps.append([:test] + streak.ending.steps()) }
  }

  // After this many commands, simulated time moves by itself, so the bench's clock is stopped.
  compare_with_plain(7, steps.map(step => Turn { step }), speed: 0)
}

// This shortage is past any that a test could bring about, so test/low_memory.stet checks that one
// ends.
test "a shortage of memory is the first refusal of a run or a test, except during a test" {
  (setup, refusal) =
    each(("STATUS", "ERR no_memory"), ("CONNECT A 1000 60 1\nPOINT 230 5 0\nTEST", "ERR busy"))
  with Shared = new(1, 0) {
    for line in setup.lines() { _ = send(line) }
    runtime.simulate_memory_shortage(true)
    expect send("RUN") == refusal and send("TEST") == refusal
  }
}
