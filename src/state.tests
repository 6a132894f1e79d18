// Compares the bench, clock and all, with a plain one that's written from README.md and NOTES.md.
// The plain one shares no code with it. It's told how long a run takes, and doesn't measure.
import runtime
import tasks
import ./protocol
import ./units { Millionths, Thousandths }

const speed = 10

// Each has a limit of 0.01%, so it flashes within 0.02% of what its constant says.
table Make | constant: Int | amps: Int {
  coarse   | 1             | 1000
  weak     | 3200          | 5
  usual    | 1000          | 60
  fine     | 100_000       | 60
}

table Level | volts: Int | amps: Int | degrees: Int | twice_cosine: Int {
  nothing   | 0          | 0         | 90           | 0
  low       | 110        | 5         | -60          | 1
  middle    | 230        | 6         | 0            | 2
  high      | 1000       | 60        | 180          | 2
}

type Step =
  | connect(Make)
  | disconnect(Make)
  | voltage(Level)
  | current(Level)
  | phase(Level)
  | output(is_on: Bool)
  | run
  | abort
  | reset
  | skip(ms: u16)
  | longest_skip

fn Step.line(self) -> Text {
  match self {
    :connect(make) => "CONNECT {make.name} {make.constant} {make.amps} 0.01"
    :disconnect(make) => "DISCONNECT {make.name}"
    :voltage(level) => "VOLTAGE {level.volts}"
    :current(level) => "CURRENT {level.amps}"
    :phase(level) => "PHASE {level.degrees}"
    :output(is_on) => if is_on { "OUTPUT ON" } else { "OUTPUT OFF" }
    :run => "RUN"
    :abort => "ABORT"
    :reset => "RESET"
    :skip(ms) => "SKIP {Thousandths.units(ms)}"
    :longest_skip => "SKIP 1000000000"
  }
}

data PlainMeter { make: Make, nanojoules: i128 = 0 }

data Dials {
  voltage: Level = :nothing,
  current: Level = :nothing,
  phase: Level = :middle,
  is_on: Bool = false,
}

type PlainBench {
  row: List<PlainMeter> = [],
  dials: Dials = Dials {},
  settling_ms: Int = 0,
  nanojoules: i128 = 0,
  run_ms: Int = 0,           // This is 0 between runs.
  results: List<Text> = [],  // How the reply begins, for each run that has ended.
}

// Returns every reason that there is to refuse the step.
fn PlainBench.objections(self, step: Step) -> List<Text> {
  checks: List<(Text, Bool)> = match step {
    :connect(make) => [
      ("live", @dials.is_on),
      ("duplicate", @row.any(meter => meter.make == make)),
      ("overcurrent", @dials.current.amps > make.amps),
    ]
    :disconnect(make) => [
      ("live", @dials.is_on),
      ("no_meter", @row.all(meter => meter.make != make)),
    ]
    :voltage(_) | :phase(_) => [("busy", @run_ms > 0)]
    :current(level) => [
      ("busy", @run_ms > 0),
      ("overcurrent", @row.any(meter => level.amps > meter.make.amps)),
    ]
    :run => [
      ("busy", @run_ms > 0),
      ("row_empty", @row.is_empty()),
      ("no_power", @microwatts() == 0),
    ]
    :output(_) | :abort | :reset | :skip(_) | :longest_skip => []
  }

  checks.filter(check => check.1).map(check => "ERR {check.0}")
}

fn PlainBench.apply(edit self, step: Step, reply: Str) {
  before = @dials
  match step {
    :connect(make) => @row.push(PlainMeter { make })
    :disconnect(make) => @row.retain(meter => meter.make != make)
    :voltage(level) => @dials.voltage = level
    :current(level) => @dials.current = level
    :phase(level) => @dials.phase = level
    :output(is_on) => @dials.is_on = is_on
    :run => {
      length = reply.trim_prefix("OK run={@results.size + 1} remaining=")
      @run_ms = (Thousandths.read(length) else panic("the run has the wrong number")).units
    }
    :abort => {}
    :reset => {
      @dials = Dials {}
      @row.clear()
    }
    :skip(ms) => @pass(ms)
    :longest_skip => @pass(1_000_000_000_000)
  }

  if @dials != before {
    @settling_ms = if @dials.is_on { 2000 } else { 0 }
  }

  if @run_ms > 0 and (step is :abort or not @dials.is_on) {
    @run_ms = 0
    @results.push("ERR aborted")
  }
}

fn PlainBench.pass(edit self, ms: Int) {
  if 0 < @run_ms <= ms { @results.push("OK {@load_fields()} lines={@row.size}\n") }
  @run_ms = max(0, @run_ms - ms)

  settling = min(ms, @settling_ms)
  @deliver_for(settling)
  @settling_ms -= settling
  @deliver_for(ms - settling)
}

fn PlainBench.deliver_for(edit self, ms: Int) {
  nanojoules = i128(@microwatts()) * ms
  @nanojoules += nanojoules
  for edit meter in @row { meter.nanojoules += nanojoules }
}

fn PlainBench.microwatts(self) -> Int {
  if not @dials.is_on { return 0 }
  steady = @dials.voltage.volts * @dials.current.amps * @dials.phase.twice_cosine * 500_000
  if @settling_ms > 0 { steady / 2 } else { steady }
}

fn PlainBench.load_fields(self) -> Text {
  "voltage={@dials.voltage.volts}.000 current={@dials.current.amps}.000"
    + " phase={@dials.phase.degrees}.000"
}

fn PlainBench.status(self) -> Text {
  output = if @settling_ms > 0 { "settling" } else if @dials.is_on { "steady" } else { "off" }
  run = if @run_ms > 0 {
    "{@results.size + 1} remaining={Thousandths.units(@run_ms)}"
  } else {
    "none"
  }

  "OK output={output} {@load_fields()} power={Millionths.units(@microwatts())}"
    + " reference={@nanojoules / 3_600_000_000} run={run}"
}

fn send(line: Str) -> Text {
  carry_out(protocol.parse(line)) catch refusal { "ERR {refusal.word()}" }
}

fn expect_same_as(plain: PlainBench) {
  lines = send("METERS").lines().map(line => "{line}")
  expect lines[0] == "OK lines={plain.row.size}" and lines.size == 1 + plain.row.size
  for i, meter in plain.row {
    make = meter.make
    (plate, count) = lines[1 + i].cut_text(" flashes=")
    expect plate
      == "serial={make.name} constant={make.constant} rating={make.amps}.000 limit=0.0100"

    // It starts partway to its first flash, and its spacing is rounded.
    flashes = count?.to_float() else panic("not a number")
    nominal = F64(meter.nanojoules) / 3.6e15 * F64(make.constant)
    expect (flashes - nominal).abs() <= 1 + nominal * 0.000201
  }

  expect send("STATUS") == plain.status()
  for i, start in plain.results { expect send("RESULT {i + 1}").starts_with(start) }
  expect send("RESULT {plain.results.size + 1}")
    == if plain.run_ms > 0 { "ERR running" } else { "ERR no_run" }
}

// The caller sleeps for a while, and then takes a step.
data Turn { sleep_ms: u8 = 0, step: Step }

// Random steps would seldom get as far as a run by themselves.
const opening: List<Step> = [
  :connect(:weak),
  :connect(:usual),
  :connect(:fine),
  :voltage(:high),
  :current(:low),
  :output(true),
  :run,
]

test "the bench agrees with a plain one" (seed: Int, turns: List<Turn>) {
  var plain = PlainBench {}
  with Shared = new(seed, speed) {
    for turn in opening.map(step => Turn { step }) + turns {
      _ = tasks.sleep(Duration.from_ms(turn.sleep_ms))
      plain.pass(Int(turn.sleep_ms) * speed)

      objections = plain.objections(turn.step)
      reply = send(turn.step.line())
      if objections.is_empty() {
        expect turn.step is :run or reply == "OK"
        plain.apply(turn.step, reply)
      } else {
        expect objections.has(reply)
      }

      expect_same_as(plain)
    }
  }
}

// This shortage is past any that a test could bring about, so test/low_memory.stet checks that one
// ends.
test "a shortage of memory is the first refusal of a run or a test, except during a test" {
  (setup, refusal) =
    each(("STATUS", "ERR no_memory"), ("CONNECT A 1000 60 1\nPOINT 230 5 0\nTEST", "ERR busy"))
  with Shared = new(1, 0) {
    for line in setup.lines() { _ = send(line) }
    runtime.simulate_memory_shortage(true)
    expect send("RUN") == refusal and send("TEST") == refusal
  }
}
