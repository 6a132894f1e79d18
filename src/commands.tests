// Examples of each command's replies.
import ./helpers { field, load_3600_watts, seed }
import ./nameplate { Nameplate }
import ./timing { Target }

fn Bench.send(edit self, lines: Str) -> Text { helpers.send(edit self, lines) }

const switched_off = "OK output=off voltage=0.000 current=0.000 phase=0.000 power=0.000000"

// Its first run has 2 s of settling and 3.903 s of counting to go.
fn running_bench() -> Bench {
  var bench = Bench(seed)
  _ = bench.send("CONNECT A 1000 60 1\n{load_3600_watts}\nRUN")
  bench
}

fn planned_bench() -> Bench {
  var bench = Bench(7)
  _ = bench.send("CONNECT B 1000 60 1\nCONNECT D 1000 60 1\nCONNECT F 1000 60 1")
  _ = bench.send("POINT 230 5 0\nPOINT 230 0.25 0 1.5\nPOINT 230 5 60")
  bench
}

// ## Numbers

test "a decimal may have a sign, an exponent or extra zeros, and is never rounded" {
  var bench = Bench(7)
  for line in [
    "VOLTAGE 1e3",
    "VOLTAGE 120.0000",
    "VOLTAGE 2.300000E+02",
    "CURRENT +5",
    "PHASE -.5",
  ] {
    expect bench.send(line) == "OK"
  }

  expect bench.send("VOLTAGE 1e-4") fails :value
  expect bench.send("STATUS")
    == "OK output=off voltage=230.000 current=5.000 phase=-0.500 power=0.000000 reference=0"
      + " run=none"
}

test "a whole number is digits alone" {
  var bench = Bench(7)
  for constant in ["1e3", "+1000", "1000.0"] {
    expect bench.send("CONNECT A {constant} 60 1") fails :value
  }

  expect bench.send("RESULT +1") fails :value
  expect bench.send("CONNECT A 01000 6e1 .5") == "OK"
  expect bench.send("METERS")
    == "OK lines=1\nserial=A constant=1000 rating=60.000 limit=0.5000 flashes=0"
}

test "the largest whole number is read, and the next is malformed" {
  var bench = Bench(7)
  expect bench.send("RESULT 9223372036854775807") fails :no_run
  expect bench.send("REPORT 9223372036854775807") fails :no_test
  expect bench.send("NEXT 9223372036854775807") fails :not_testing
  expect bench.send("{each("RESULT", "REPORT", "NEXT")} 9223372036854775808") fails :value
}

// ## The row

test "meters are listed in the order that they were connected" {
  var bench = Bench(seed)
  expect bench.send("METERS") == "OK lines=0"
  expect bench.send("CONNECT B 1000 60 1\nconnect C 1 5 2\nConnect  A 3200 0.5 0.2") == "OK"
  expect bench.send("DISCONNECT C") == "OK"
  expect bench.send("METERS") == """
    OK lines=2
    serial=B constant=1000 rating=60.000 limit=1.0000 flashes=0
    serial=A constant=3200 rating=0.500 limit=0.2000 flashes=0
    """
}

test "a serial names one meter" {
  var bench = Bench(seed)
  expect bench.send("CONNECT A 1000 60 1") == "OK"
  expect bench.send("CONNECT A 500 5 2") fails :duplicate
  expect bench.send("DISCONNECT a") fails :no_meter
}

test "the row holds 256 meters" {
  var bench = Bench(seed)
  for i in 0..256 { expect bench.send("CONNECT M{i} 1000 60 1") == "OK" }
  expect bench.send("CONNECT extra 1000 60 1") fails :row_full
}

test "a meter needs the output off, a new serial, a place and enough rating, in that order" {
  var bench = Bench(7)
  _ = bench.send("CURRENT 10")
  for i in 1..=256 { expect bench.send("CONNECT M{i} 1000 60 1") == "OK" }
  expect bench.send("CONNECT M1 1000 5 1") fails :duplicate
  expect bench.send("CONNECT X 1000 5 1") fails :row_full
  expect bench.send("OUTPUT ON\nCONNECT M1 1000 5 1") fails :live
  expect bench.send("OUTPUT OFF\nDISCONNECT M1\nCONNECT X 1000 5 1") fails :overcurrent
}

test "a meter that's connected again goes to the end of the row, and counts from zero" {
  var bench = Bench(7)
  _ = bench.send("CONNECT A 1000 60 1\nCONNECT B 1000 60 1\nVOLTAGE 230\nCURRENT 5")
  expect field(bench.send("OUTPUT ON\nSKIP 3601\nOUTPUT OFF\nMETERS"), "flashes") == "1160"
  expect field(bench.send("DISCONNECT A\nCONNECT A 1000 60 1\nSTATUS"), "reference") == "1150000"
  expect bench.send("METERS") == """
    OK lines=2
    serial=B constant=1000 rating=60.000 limit=1.0000 flashes=1145
    serial=A constant=1000 rating=60.000 limit=1.0000 flashes=0
    """
}

test "the row can't be changed while the output is on" {
  var bench = Bench(seed)
  expect bench.send("CONNECT A 1000 60 1\nOUTPUT ON") == "OK"
  expect bench.send("CONNECT B 1000 60 1") fails :live
  expect bench.send("DISCONNECT A") fails :live
  expect bench.send("output off\nDISCONNECT A") == "OK"
}

// ## The source

test "each setting leaves the others alone" {
  var bench = Bench(seed)
  expect bench.send("VOLTAGE 230\nCURRENT 5\nPHASE -60\nVOLTAGE 120.5") == "OK"
  expect bench.send("OUTPUT ON\nSKIP 2\nSTATUS")
    .starts_with("OK output=steady voltage=120.500 current=5.000 phase=-60.000 power=301.250000 ")
}

test "the source settles for two seconds after each change" {
  var bench = Bench(seed)
  expect bench.send("{load_3600_watts}\nSKIP {each("1", "10")}") == "OK"
  expect bench.send(each("VOLTAGE 230", "CURRENT 1", "PHASE 60", "OUTPUT OFF\nOUTPUT ON")) == "OK"
  expect field(bench.send("SKIP 1.999\nSTATUS"), "output") == "settling"
  expect field(bench.send("SKIP 0.001\nSTATUS"), "output") == "steady"
}

test "repeating a setting doesn't disturb the source" {
  var bench = Bench(seed)
  expect bench.send("{load_3600_watts}\nSKIP 2\n{load_3600_watts}") == "OK"
  expect field(bench.send("STATUS"), "output") == "steady"
}

test "the reference counts at half speed while settling, and stops with the output" {
  var bench = Bench(seed)
  expect field(bench.send("{load_3600_watts}\nSKIP 1\nSTATUS"), "power") == "1800.000000"
  expect field(bench.send("SKIP 4\nSTATUS"), "reference") == "4000"
  expect bench.send("OUTPUT OFF\nSKIP 100\nSTATUS")
    == "OK output=off voltage=240.000 current=15.000 phase=0.000 power=0.000000 reference=4000"
      + " run=none"
}

test "the weakest meter limits the current until it's disconnected" {
  var bench = Bench(seed)
  expect bench.send("CONNECT A 1000 60 1\nCONNECT weak 1000 6 1\nCONNECT C 1000 100 1") == "OK"
  expect bench.send("CURRENT 6") == "OK"
  expect bench.send("CURRENT 6.001") fails :overcurrent
  expect bench.send("STATUS").contains(" current=6.000 ")
  expect bench.send("DISCONNECT weak\nCURRENT 60") == "OK"
  expect bench.send("CURRENT 60.001") fails :overcurrent
}

test "a meter that's too weak for the current can't be connected" {
  var bench = Bench(seed)
  expect bench.send("CURRENT 10\nCONNECT A 1000 10 1") == "OK"
  expect bench.send("CONNECT B 1000 9.999 1") fails :overcurrent
}

test "a meter flashes about as often as its constant says, even while the source settles" {
  var bench = Bench(seed)
  expect bench.send("CONNECT A 100000 60 0.01\n{load_3600_watts}") == "OK"
  expect field(bench.send("SKIP 2\nMETERS"), "flashes") == "100"
  expect field(bench.send("SKIP 999\nMETERS"), "flashes").to_int() is some(99_980..=100_020)
}

// ## Runs

test "a result is held back until the run's time is up" {
  var bench = running_bench()
  expect bench.send("SKIP 5.902\nSTATUS").ends_with(" run=1 remaining=0.001")
  expect bench.send("RESULT 1") fails :run_unfinished
  expect bench.send("SKIP 0.001\nSTATUS").ends_with(" run=none")
  expect bench.send("RESULT 1") == """
    OK voltage=240.000 current=15.000 phase=0.000 lines=1
    serial=A flashes=3 counts=2982 error=0.6036 uncertainty=0.0339 limit=1.0000 verdict=pass
    """
  expect bench.send(each("RESULT 0", "RESULT 2")) fails :no_run
}

test "a run that's asked for early gives the same result as one that waited for the source" {
  setup = "CONNECT A 100000 60 1\nCONNECT B 3000 60 2\n{load_3600_watts}"
  var early = Bench(seed), patient = Bench(seed)
  expect early.send("{setup}\nSKIP {each("0", "1", "1.999")}\nRUN\nSKIP 60\nRESULT 1")
    == patient.send("{setup}\nSKIP 2\nRUN\nSKIP 60\nRESULT 1")
}

test "a run needs a meter and some power" {
  var bench = Bench(seed)
  expect bench.send("{load_3600_watts}\nRUN") fails :row_empty
  expect bench.send("OUTPUT OFF\nCONNECT A 1000 60 1\nRUN") fails :no_power
  expect bench.send("OUTPUT ON\n{each("VOLTAGE 0", "CURRENT 0", "PHASE 90")}\nRUN") fails :no_power
}

test "a load of less than a microwatt can be run" {
  var bench = Bench(seed)
  load = each("VOLTAGE 24\nPHASE 89.999", "VOLTAGE 0.001\nPHASE 120")
  expect bench.send("CONNECT A 1000 60 1\nCURRENT 0.001\n{load}\nOUTPUT ON\nRUN")
    .starts_with("OK run=1 ")
}

test "the load is locked during a run" {
  var bench = running_bench()
  expect bench.send(each("VOLTAGE 230", "CURRENT 1", "PHASE 60", "RUN")) fails :busy
  expect bench.send("SKIP 1\nOUTPUT ON\nSTATUS").ends_with(" run=1 remaining=4.903")
}

test "a run that's cut short has no result, and its number isn't used again" {
  var bench = running_bench()
  expect bench.send("SKIP 5.902\n{each("ABORT", "OUTPUT OFF")}") == "OK"
  expect field(bench.send("OUTPUT ON\nRUN"), "run") == "2"
  expect bench.send("SKIP 60\nRESULT 1") fails :run_aborted
}

test "an abort leaves the source as it was, whether or not there's a run" {
  var bench = running_bench()
  expect bench.send("SKIP 3\n{each("ABORT", "ABORT\nABORT")}\nSTATUS")
    == "OK output=steady voltage=240.000 current=15.000 phase=0.000 power=3600.000000"
      + " reference=2000 run=none"
  expect bench.send("RUN") == "OK run=2 remaining=3.903"
}

test "a result outlasts its load and its meter" {
  var bench = running_bench()
  reply = bench.send("SKIP 6\nRESULT 1")
  expect bench.send("ABORT\nCURRENT 1\nOUTPUT OFF\nDISCONNECT A\nRESULT 1") == reply
}

test "a reset clears the bench in the middle of a run, and keeps earlier results" {
  var bench = running_bench()
  reply = bench.send("SKIP 6\nRESULT 1")
  expect bench.send("PHASE 60\nRUN\nRESET\nSTATUS")
    == "OK output=off voltage=0.000 current=0.000 phase=0.000 power=0.000000 reference=5000 run=none"
  expect bench.send("METERS") == "OK lines=0"
  expect bench.send("RESULT 1") == reply
  expect bench.send("RESULT 2") fails :run_aborted
}

test "the last thousand runs are kept" {
  var bench = running_bench()
  for _ in 0..1000 { _ = bench.send("SKIP 6\nRUN") }
  expect bench.send("RESULT 1").starts_with("OK ")
  expect bench.send("SKIP 6\nRESULT 1") fails :no_run
  expect bench.send("RESULT 2").starts_with("OK ")
}

test "a meter's error follows the load, and is the same when that load comes back" {
  var bench = Bench(seed)
  _ = bench.send("CONNECT A 1000 60 1\n{load_3600_watts}")
  var errors = List<F64>()
  for i, phase in [60, -60, 60] {
    reply = bench.send("PHASE {phase}\nRUN 0.001\nSKIP 3600\nRESULT {i + 1}")
    errors.push(field(reply, "error").to_float() else panic("not a number"))
  }

  expect (errors[0] - errors[1]).abs() > 0.002
  expect (errors[0] - errors[2]).abs() < 0.002
}

test "a finer run settles a verdict that was unsure" {
  var bench = Bench(seed)
  for i in 0..100 { _ = bench.send("CONNECT M{i} 10000 60 1") }
  usual = bench.send("{load_3600_watts}\nRUN\nSKIP 60\nRESULT 1")
  fine = bench.send("RUN 0.0002\nSKIP 3600\nRESULT 2")
  expect ["pass", "fail", "unsure"].all(verdict => usual.contains("verdict={verdict}"))
  expect not fine.contains("verdict=unsure")
  for i in 1..=100 {
    verdict = field(usual.lines()[i], "verdict")
    expect verdict == "unsure" or verdict == field(fine.lines()[i], "verdict")
  }
}

test "a run reaches its target after any commands" (
  plate: Nameplate,
  commands: List<Command>,
  target: Target,
) {
  var bench = Bench(seed)
  bench.connect(plate)
  _ = bench.send("VOLTAGE 230\nCURRENT {plate.rating}\nOUTPUT ON")
  for command in commands {
    before = bench.send("STATUS") + bench.send("METERS")
    _ = carry_out(edit bench, command) catch _ {
      expect bench.send("STATUS") + bench.send("METERS") == before
    }
  }

  bench.abort()
  if bench.rig.meters.is_empty() or bench.rig.source.steady_power == 0 { return }
  bench.start_run(target)
  progress = bench.rig.run_progress() else panic("a run has just started")
  bench.advance(progress.time_left)
  for reading in bench.rig.run_result(progress.number).readings {
    expect reading.uncertainty <= target
    expect reading.error.abs() <= reading.plate.limit * 2 + reading.uncertainty
  }
}

// ## The plan

test "points are listed in order, until the plan is cleared" {
  var bench = planned_bench()
  expect bench.send("ABORT\nOUTPUT OFF\nDISCONNECT B\nPLAN") == """
    OK lines=3
    point=1 voltage=230.000 current=5.000 phase=0.000 factor=1.000
    point=2 voltage=230.000 current=0.250 phase=0.000 factor=1.500
    point=3 voltage=230.000 current=5.000 phase=60.000 factor=1.000
    """
  expect bench.send("{each("PLAN CLEAR", "RESET")}\nPLAN") == "OK lines=0"
}

test "a point needs a place, some power and a current that the row can take, in that order" {
  var bench = Bench(7)
  expect bench.send("POINT 230 20 0") == "OK point=1"
  expect bench.send("CONNECT W 1000 10 1") == "OK"
  expect bench.send("POINT 230 10.001 0") fails :overcurrent
  expect bench.send("POINT {each("230 5 90", "230 20 -270", "0 20 0", "230 0 0")}") fails :no_power
  expect bench.send("plan clear") == "OK"
  for i in 1..=32 { expect bench.send("POINT 230 10 0") == "OK point={i}" }
  expect bench.send(each("POINT 230 10 0", "POINT 230 20 90")) fails :plan_full
}

test "the plan can be changed during a caller's own run" {
  var bench = running_bench()
  before = bench.send("STATUS")
  expect bench.send("POINT 230 5 0\nPLAN CLEAR\nSTATUS") == before
}

// ## Tests

test "a test runs each point against its own limits, and then switches off" {
  var bench = planned_bench()
  expect bench.send("TEST") == "OK test=1 points=3"
  expect bench.send("SKIP 1000\nSTATUS") == "{switched_off} reference=28379 run=none"
  expect bench.send("RESULT 3").lines()[3]
    == "serial=F flashes=3 counts=2965 error=1.1804 uncertainty=0.0343 limit=1.5000 verdict=pass"
  expect bench.send("METERS").count(" limit=1.0000 ") == 3
  expect bench.send("TEST") == "OK test=2 points=3"
}

test "each of a test's runs starts as the one before ends" {
  var bench = planned_bench()
  expect bench.send("TEST\nSTATUS").ends_with(" run=1 remaining=14.219 test=1 point=1")
  expect bench.send("SKIP 14.219\nSTATUS").ends_with(" run=2 remaining=52.100 test=1 point=1")
  expect field(bench.send("STATUS"), "output") == "steady"
  expect bench.send("SKIP 52.1\nSTATUS")
    == "OK output=settling voltage=230.000 current=0.250 phase=0.000 power=28.750000"
      + " reference=20865 run=3 remaining=217.061 test=1 point=2"
  expect bench.send("SKIP 243.497\nSTATUS").ends_with(" run=4 remaining=0.001 test=1 point=3")
  expect bench.send("SKIP 0.001\nSTATUS") == "{switched_off} reference=28379 run=none"
}

test "a point at the load that the source is already giving doesn't settle again" {
  var bench = running_bench()
  expect bench.send("SKIP 6\nPOINT 240 15 0\nPOINT 240 15 0\nTEST\nSTATUS")
    .ends_with(" run=2 remaining=3.903 test=1 point=1")
  expect bench.send("SKIP 3.903\nSTATUS").ends_with(" run=3 remaining=3.903 test=1 point=2")
}

test "a test needs a free rig, a row, a plan and meters that can take it, in that order" {
  var bench = Bench(7)
  expect bench.send("TEST") fails :row_empty
  expect bench.send("POINT 230 5 0\nPOINT 230 20 0\nCONNECT W 1000 10 1\nTEST") fails :overcurrent
  expect bench.send("STATUS") == "{switched_off} reference=0 run=none"
  expect bench.send("VOLTAGE 230\nCURRENT 5\nOUTPUT ON\nRUN").starts_with("OK ")
  expect bench.send("TEST") fails :busy
  expect bench.send("plan clear") == "OK"
  expect bench.send("TEST") fails :busy
  expect bench.send("ABORT\nTEST") fails :plan_empty
}

test "the load, the plan and the row are locked during a test" {
  var bench = planned_bench()
  before = bench.send("TEST\nSKIP {each("0", "14.219", "70")}\nSTATUS")
  for line in [
    "VOLTAGE 1", "CURRENT 1", "PHASE 1", "RUN", "TEST", "POINT 230 1 0", "POINT 0 99 0",
    "PLAN CLEAR",
  ] {
    expect bench.send(line) fails :busy
  }

  for line in ["CONNECT A 1000 60 1", "DISCONNECT B"] { expect bench.send(line) fails :live }
  expect bench.send("OUTPUT ON\nPLAN\nSTATUS") == before
}

test "a test that's cut short switches off, and keeps its finished runs" {
  var bench = planned_bench()
  stop = each("ABORT", "OUTPUT OFF", "RESET")
  expect bench.send("TEST\nSKIP 70\n{stop}\nSTATUS") == "{switched_off} reference=20908 run=none"
  expect bench.send("REPORT 1") fails :test_aborted
  expect bench.send("REPORT 2") fails :no_test
  expect bench.send("RESULT 3") fails :run_aborted
  expect field(bench.send("RESULT 2"), "lines") == "3"
  if stop != "RESET" { expect bench.send("TEST") == "OK test=2 points=3" }
}

// ## Reports

fn Bench.expect_first_report(edit self) {
  expect @send("REPORT 1") == """
    OK points=3 lines=3
    serial=B verdict=pass failed=none unsure=none
    serial=D verdict=fail failed=1 unsure=none
    serial=F verdict=fail failed=3 unsure=none
    """
  expect @send("REPORT 1 F") == """
    OK serial=F verdict=fail lines=3
    point=1 run=2 voltage=230.000 current=5.000 phase=0.000 error=0.9655 uncertainty=0.0065 limit=1.0000 verdict=pass
    point=2 run=3 voltage=230.000 current=0.250 phase=0.000 error=1.1804 uncertainty=0.0343 limit=1.5000 verdict=pass
    point=3 run=4 voltage=230.000 current=5.000 phase=60.000 error=1.1804 uncertainty=0.0343 limit=1.0000 verdict=fail
    """
}

test "a report has each meter's first sure reading at each point" {
  var bench = planned_bench()
  line = bench.send("TEST\nSKIP 1000\nREPORT 1 B").lines()[1]
  expect field(line, "run") == "1" and field(line, "error") == "-0.3653"
  bench.expect_first_report()
}

test "a report is held back until the last run's time is up" {
  var bench = planned_bench()
  expect bench.send("TEST\nSKIP 14.219\nSKIP 52.1\nSKIP 243.497\nREPORT 1") fails :test_unfinished
  expect bench.send("SKIP 0.001") == "OK"
  bench.expect_first_report()
}

test "a meter that's still unsure after three runs keeps its last reading" {
  var bench = Bench(7)
  expect bench.send("CONNECT P17 1000 60 1\nPOINT 230 5 0\nTEST\nSKIP 561.107\nREPORT 1")
    == "OK points=1 lines=1\nserial=P17 verdict=unsure failed=none unsure=1"
  reply = bench.send("REPORT 1 P17")
  expect field(reply, "run") == "3" and reply.contains(" error=-1.0002 uncertainty=0.0008 ")
  expect bench.send("RESULT 4") fails :no_run
}

test "a failure outweighs a doubt, and a doubt outweighs a pass" {
  (factors, outcome) = each(
    ("1 0.5 2 1 0.5", "verdict=fail failed=2,5 unsure=1,4"),
    ("2 1 2", "verdict=unsure failed=none unsure=2"),
  )
  var bench = Bench(7)
  for factor in factors.words() { _ = bench.send("POINT 230 5 0 {factor}") }
  expect bench.send("CONNECT P17 1000 60 1\nTEST\nSKIP 10000\nREPORT 1").ends_with(outcome)
}

test "a point's limit is rounded down, and then so is its target" {
  var bench = Bench(7)
  reply = bench.send("CONNECT B 1000 60 0.0199\nPOINT 230 5 0 0.5\nTEST\nSTATUS")
  expect field(reply, "remaining") == "557.656"
  expect bench.send("SKIP 600\nREPORT 1 B")
    .ends_with(" error=-0.0080 uncertainty=0.0007 limit=0.0099 verdict=pass")
}

// Finishes test 1, replaces its row and its plan, and pushes out its runs with a thousand others.
fn bench_long_after_first_test(another_run: Str) -> Bench {
  var bench = planned_bench()
  expect bench.send("TEST\nSKIP 1000\nRESET\nPLAN") == "OK lines=0"
  _ = bench.send("CONNECT Z 1000 60 1\nPOINT 110 1 0\n{load_3600_watts}")
  for _ in 0..1000 { _ = bench.send(another_run) }
  for number in 1..=4 { expect bench.send("RESULT {number}") fails :no_run }
  bench
}

test "a report outlasts its row, its plan and its runs" {
  var bench = bench_long_after_first_test(each("RUN\nSKIP 6", "TEST\nOUTPUT OFF"))
  bench.expect_first_report()
  expect bench.send("REPORT 1 B").starts_with("""
    OK serial=B verdict=pass lines=3
    point=1 run=1 voltage=230.000 current=5.000 phase=0.000 error=-0.3653 uncertainty=0.0333 limit=1.0000 verdict=pass
    """)
  expect bench.send("REPORT 1 Z") fails :meter_not_in_report
}

fn Bench.expect_first_report_during_test(edit self, ending: Str) {
  _ = @send("TEST")
  @expect_first_report()
  expect @send("REPORT 1 Z") fails :meter_not_in_report
  _ = @send(ending)
}

test "aborted tests don't push out a report, and ten finished ones do" {
  var bench = bench_long_after_first_test("RUN\nSKIP 6")
  for _ in 2..=12 { bench.expect_first_report_during_test(ending: "ABORT") }
  bench.expect_first_report()
  expect bench.send("REPORT 2") fails :no_test
  for number in [3, 12] { expect bench.send("REPORT {number}") fails :test_aborted }

  for _ in 13..=21 { bench.expect_first_report_during_test(ending: "SKIP 100000") }
  bench.expect_first_report()

  bench.expect_first_report_during_test(ending: "SKIP 100000")
  for number in [1, 12] { expect bench.send("REPORT {number}") fails :no_test }
  for number in 13..=22 {
    expect bench.send("REPORT {number}")
      == "OK points=1 lines=1\nserial=Z verdict=pass failed=none unsure=none"
  }
}

// ## Moving a test on

test "NEXT aborts the run, keeps the readings so far and starts the next point" {
  var bench = planned_bench()
  expect bench.send("TEST\nSKIP 20\nNEXT") == "OK"
  expect bench.send("STATUS")
    == "OK output=settling voltage=230.000 current=0.250 phase=0.000 power=28.750000"
      + " reference=6069 run=3 remaining=217.061 test=1 point=2"
  expect bench.send("RESULT 1").count("\nserial=") == 3
  expect bench.send("RESULT 2") fails :run_aborted
  expect field(bench.send("SKIP 1000\nPLAN"), "lines") == "3"
  expect bench.send("REPORT 1") == """
    OK points=3 lines=3
    serial=B verdict=pass failed=none unsure=none
    serial=D verdict=fail failed=1 unsure=none
    serial=F verdict=fail failed=3 unsure=1
    """
  expect bench.send("REPORT 1 F") == """
    OK serial=F verdict=fail lines=3
    point=1 run=1 voltage=230.000 current=5.000 phase=0.000 error=0.9591 uncertainty=0.0511 limit=1.0000 verdict=unsure
    point=2 run=3 voltage=230.000 current=0.250 phase=0.000 error=1.1804 uncertainty=0.0343 limit=1.5000 verdict=pass
    point=3 run=4 voltage=230.000 current=5.000 phase=60.000 error=1.2146 uncertainty=0.0343 limit=1.0000 verdict=fail
    """
}

test "NEXT at the last point ends the test, with its report" {
  var bench = Bench(7)
  for serial in ["B", "F", "P17"] { _ = bench.send("CONNECT {serial} 1000 60 1") }
  expect bench.send("POINT 230 5 0\nTEST\nSKIP 100\nnext") == "OK"
  expect bench.send("STATUS") == "{switched_off} reference=31625 run=none"
  expect bench.send("RESULT 3") fails :run_aborted
  for (serial, run, error, verdict) in [
    ("B", "1", "-0.3653", "pass"),
    ("F", "2", "0.9655", "pass"),
    ("P17", "2", "-1.0032", "unsure"),
  ] {
    line = bench.send("REPORT 1 {serial}").lines()[1]
    expect field(line, "run") == run and field(line, "error") == error
    expect field(line, "verdict") == verdict
  }

  expect field(bench.send("REPORT 1 P17"), "uncertainty") == "0.0067"

  before = bench.send("REPORT 1") + bench.send("REPORT 1 P17")
  expect bench.send("NEXT") fails :not_testing
  expect bench.send("REPORT 1") + bench.send("REPORT 1 P17") == before
}

test "NEXT to a point at the same load doesn't settle again" {
  var bench = Bench(7)
  _ = bench.send("CONNECT P17 1000 60 1\nPOINT 230 5 0\nPOINT 230 5 0 1.5")
  reply = bench.send("TEST\nSKIP 14.219\nNEXT\nSTATUS")
  expect field(reply, "output") == "steady"
  expect reply.ends_with(" run=3 remaining=10.754 test=1 point=2")
  expect bench.send("SKIP 10.754\nREPORT 1").lines()[1]
    == "serial=P17 verdict=unsure failed=none unsure=1"
}

test "NEXT to a point at the same load still waits for the settling that's left" {
  var bench = Bench(7)
  _ = bench.send("CONNECT B 1000 60 1\nPOINT 230 5 0\nPOINT 230 5 0")
  reply = bench.send("TEST\nSKIP 0.5\nNEXT\nSTATUS")
  expect field(reply, "output") == "settling"
  expect reply.ends_with(" run=2 remaining=13.719 test=1 point=2")
}

test "the point after a NEXT has its own repeats" {
  var bench = Bench(7)
  _ = bench.send("CONNECT F 1000 60 1\nPOINT 230 5 0\nPOINT 230 5 0")
  expect bench.send("TEST\nSKIP 14.219\nNEXT\nSTATUS")
    .ends_with(" run=3 remaining=12.219 test=1 point=2")
  expect bench.send("SKIP 1000\nREPORT 1 F") == """
    OK serial=F verdict=unsure lines=2
    point=1 run=1 voltage=230.000 current=5.000 phase=0.000 error=0.9591 uncertainty=0.0511 limit=1.0000 verdict=unsure
    point=2 run=4 voltage=230.000 current=5.000 phase=0.000 error=0.9655 uncertainty=0.0065 limit=1.0000 verdict=pass
    """
}

test "NEXT is refused outside a test, and a caller's own run carries on" {
  var bench = Bench(7)
  expect bench.send("NEXT") fails :not_testing
  expect bench.send(each("NEXT 1", "NEXT 2")) fails :not_testing
  _ = bench.send("CONNECT B 1000 60 1\nVOLTAGE 230\nCURRENT 5\nOUTPUT ON\nRUN")
  expect bench.send("NEXT") fails :not_testing
  expect bench.send("STATUS").ends_with(" run=1 remaining=14.219")
}

test "NEXT in a point's first run leaves no reading there, so no meter passes that test" {
  var bench = planned_bench()

  // The second point's run has just started, is settling, is counting, or has a millisecond to go.
  time = each("66.319", "67", "100", "283.379")
  expect bench.send("TEST\nSKIP {time}\nNEXT") == "OK"
  expect bench.send("SKIP 1000\nRESULT 3") fails :run_aborted
  expect bench.send("REPORT 1").lines()[1..3]
    == ["serial=B verdict=unsure failed=none unsure=2", "serial=D verdict=fail failed=1 unsure=2"]
  expect bench.send("REPORT 1 F").lines()[2]
    == "point=2 run=none voltage=230.000 current=0.250 phase=0.000 error=none uncertainty=none"
      + " limit=1.5000 verdict=unsure"

  // A later test takes every point again.
  expect bench.send("TEST\nSKIP 1000\nREPORT 2").lines()[1]
    == "serial=B verdict=pass failed=none unsure=none"
}

test "a test with no finished run still reports every meter at every point" {
  var bench = planned_bench()
  expect bench.send("CONNECT A 1000 60 2") == "OK"
  expect bench.send("TEST\nNEXT\nNEXT\nNEXT\nSTATUS") == "{switched_off} reference=0 run=none"
  expect bench.send("RESET\nREPORT 1") == """
    OK points=3 lines=4
    serial=B verdict=unsure failed=none unsure=1,2,3
    serial=D verdict=unsure failed=none unsure=1,2,3
    serial=F verdict=unsure failed=none unsure=1,2,3
    serial=A verdict=unsure failed=none unsure=1,2,3
    """
  expect bench.send("REPORT 1 D").count(" run=none ") == 3
  expect bench.send("REPORT 1 A") == """
    OK serial=A verdict=unsure lines=3
    point=1 run=none voltage=230.000 current=5.000 phase=0.000 error=none uncertainty=none limit=2.0000 verdict=unsure
    point=2 run=none voltage=230.000 current=0.250 phase=0.000 error=none uncertainty=none limit=3.0000 verdict=unsure
    point=3 run=none voltage=230.000 current=5.000 phase=60.000 error=none uncertainty=none limit=2.0000 verdict=unsure
    """
}

fn two_point_test() -> Bench {
  var bench = Bench(7)
  _ = bench.send("CONNECT B 1000 60 1\nCONNECT F 1000 60 1\nPOINT 230 5 0\nPOINT 230 5 60\nTEST")
  bench
}

test "NEXT that names the present point does just what a plain one does" {
  (time, point) = each(("0", 1), ("20", 1), ("66.318", 1), ("66.319", 2))
  var named = two_point_test(), plain = two_point_test()
  expect named.send("SKIP {time}\nNEXT {point}") == plain.send("SKIP {time}\nNEXT")
  for lines in ["STATUS", "SKIP 1000\nREPORT 1 B", "REPORT 1 F"] {
    expect named.send(lines) == plain.send(lines)
  }
}

test "NEXT that names any other point is refused" {
  var bench = two_point_test()
  expect bench.send("SKIP 20\nNEXT {each(0, 2, 33, Int.max_value())}") fails :wrong_point
  expect bench.send("STATUS").ends_with(" run=2 remaining=46.319 test=1 point=1")
}

test "NEXT that names the last point ends the test" {
  var bench = two_point_test()
  expect bench.send("SKIP 66.319\nNEXT 2") == "OK"
  expect bench.send("STATUS") == "{switched_off} reference=20865 run=none"
  expect bench.send("REPORT 1").count(" verdict=unsure failed=none unsure=2") == 2
  expect bench.send("NEXT 2") fails :not_testing
}
