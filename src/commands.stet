// Carries out a command on the bench, and words its reply.
import ./bench { Bench }
import ./load { Load }
import ./meter { Meter }
import ./nameplate { Factor, Serial }
import ./point { Point }
import ./protocol { Command }
import ./reading { Reading }
import ./reference
import ./refusal { Refusal }
import ./run { RunResult }
import ./test_report { PointReport, TestReport }
import ./timing { Terms }
import ./units { Energy }

// Returns the reply, without its last newline.
pub fn carry_out(edit bench: Bench, command: Command) -> Text {
  // A command that's refused changes nothing.
  claim if fails { identical(bench, old bench) }

  // A test sets the source and starts runs by itself. Bench.start_test, Bench.advance and
  // Bench.leave_point say how.
  spec was_testing = (old bench).is_testing()
  spec moves_test = command is :test or (was_testing and command is :skip(_) | :next(_))
  spec aborts_test = was_testing and command is :abort | :reset | :output(false)

  // Each command changes only what it's for.
  spec was = old bench.rig.source.load
  claim if succeeds and not moves_test {
    bench.rig.source.load == match command {
      :voltage(voltage) => Load { ..was, voltage }
      :current(current) => Load { ..was, current }
      :phase(phase) => Load { ..was, phase }
      :reset => Load {}
      else => if aborts_test { Load {} } else { was }
    }
  }

  claim if not moves_test {
    bench.rig.source.is_on == match command {
      :output(is_on) => is_on
      :reset => false
      else => old bench.rig.source.is_on and not aborts_test
    }
  }

  claim match command {
    :skip(time) => was_testing or bench.rig.source.has_advanced(old bench.rig.source, time)
    else => bench.rig.source.is_at_same_time_as(old bench.rig.source)
  }

  claim if succeeds {
    match command {
      :connect(plate) => bench.rig.has_connected(old bench.rig, plate)
      :disconnect(serial) => bench.rig.has_disconnected(old bench.rig, serial)
      :reset => bench.rig.meters.is_empty()
      else => bench.rig.has_same_row_as(old bench.rig)
    }
  }

  claim bench.rig.keeps_results_of(old bench.rig)
  claim if succeeds and not moves_test {
    match command {
      :run(target) => bench.rig.has_started_run(old bench.rig, Terms.by_hand(target))
      :skip(time) => bench.rig.has_run_for(old bench.rig, time)
      :abort | :reset | :output(false) => bench.rig.has_aborted_any_run_of(old bench.rig)
      else => bench.rig.has_same_runs_as(old bench.rig)
    }
  }

  claim if succeeds {
    match command {
      :point(point) => not was_testing and bench.plan == old bench.plan + [point]
      :clear_plan => not was_testing and bench.plan.is_empty()
      :reset => bench.plan.is_empty()
      else => bench.plan == old bench.plan
    }
  }

  claim bench.keeps_reports_of(old bench)
  claim if succeeds {
    match command {
      :test => bench.has_started_test(old bench)
      :skip(_) => bench.adds_only_measured_points_to(old bench)
      :next(_) => bench.has_left_point_of(old bench)
      :abort | :reset | :output(false) => bench.has_aborted_any_test_of(old bench)
      else => bench.has_same_tests_as(old bench)
    }
  }

  // A NEXT that names a point never leaves any other.
  claim if succeeds and command is :next(some(point)) {
    (old bench).test_progress()?.point == point
  }

  match command {
    :connect(plate) => bench.connect(plate)
    :disconnect(serial) => bench.disconnect(serial)
    :meters => {
      lines = bench.rig.meters.map(meter => meter_line(meter, bench.rig.source.delivered))
      return "OK {listing(lines)}"
    }
    :voltage(voltage) => bench.set_load(Load { ..bench.rig.source.load, voltage })
    :current(current) => bench.set_load(Load { ..bench.rig.source.load, current })
    :phase(phase) => bench.set_load(Load { ..bench.rig.source.load, phase })
    :output(is_on) => bench.set_output(is_on)
    :status => return status(bench)
    :skip(time) => bench.advance(time)
    :run(target) => {
      bench.start_run(target)
      return "OK {run_fields(bench)}"
    }
    :abort => bench.abort()
    :reset => bench.reset()
    :result(number) => {
      RunResult { load, factor, readings } = bench.rig.run_result(number)
      lines = readings.map(reading => reading_line(reading, factor))
      return "OK {load_fields(load)} {listing(lines)}"
    }
    :point(point) => {
      bench.add_point(point)
      return "OK point={bench.plan.size}"
    }
    :plan => {
      lines = List.filled_by(bench.plan.size, i => point_line(i + 1, bench.plan[i]))
      return "OK {listing(lines)}"
    }
    :clear_plan => bench.clear_plan()
    :test => {
      number = bench.start_test()
      return "OK test={number} points={bench.plan.size}"
    }
    :next(point) => bench.leave_point(point)
    :report(number) => return row_report(bench.test_report(number))
    :meter_report(number, serial) => return meter_report(bench.test_report(number), serial)
  }

  "OK"
}

fn listing(lines: [Text]) -> Text {
  var reply = "lines={lines.size}"
  for line in lines { reply.add("\n{line}") }
  reply
}

fn meter_line(meter: Meter, delivered: Energy) -> Text {
  plate = meter.plate
  "serial={plate.serial} constant={plate.constant} rating={plate.rating} limit={plate.limit}"
    + " flashes={meter.total_flashes(delivered)}"
}

fn status(bench: Bench) -> Text {
  source = bench.rig.source
  output = if not source.is_on {
    "off"
  } else if source.is_settling() {
    "settling"
  } else {
    "steady"
  }

  "OK output={output} {load_fields(source.load)} power={source.power()}"
    + " reference={reference.count_at(source.delivered)} {run_fields(bench)}{test_fields(bench)}"
}

fn load_fields(load: Load) -> Text {
  "voltage={load.voltage} current={load.current} phase={load.phase}"
}

fn run_fields(bench: Bench) -> Text {
  progress = bench.rig.run_progress() else return "run=none"
  "run={progress.number} remaining={progress.time_left}"
}

fn test_fields(bench: Bench) -> Text {
  progress = bench.test_progress() else return ""
  " test={progress.number} point={progress.point}"
}

fn reading_line(reading: Reading, factor: Factor) -> Text {
  "serial={reading.plate.serial} flashes={reading.train.intervals} counts={reading.counts}"
    + " {verdict_fields(reading, factor)}"
}

fn verdict_fields(reading: Reading, factor: Factor) -> Text {
  "error={reading.error} uncertainty={reading.uncertainty}"
    + " limit={reading.plate.limit_at(factor)} verdict={reading.verdict(factor).name}"
}

fn point_line(number: Int, point: Point) -> Text {
  "point={number} {load_fields(point.load)} factor={point.factor}"
}

fn row_report(report: TestReport) -> Text {
  serials = report.serials()
  lines = List.filled_by(serials.size, place => {
    "serial={serials[place]} verdict={report.verdict(place).name}"
      + " failed={comma_list(report.points_with(place, :fail))}"
      + " unsure={comma_list(report.points_with(place, :unsure))}"
  })

  "OK points={report.points.size} {listing(lines)}"
}

fn comma_list(numbers: [Int]) -> Text {
  if numbers.is_empty() { "none" } else { numbers.map(number => "{number}").join(",") }
}

fn meter_report(report: TestReport, serial: Serial) -> Text {
  place = report.serials().find(serial) else fail Refusal.meter_not_in_report
  lines = List.filled_by(report.points.size, i => finding_line(i + 1, report.points[i], place))
  "OK serial={serial} verdict={report.verdict(place).name} {listing(lines)}"
}

fn finding_line(number: Int, report: PointReport, place: Size) -> Text {
  finding = report.findings[place]
  Point { load, factor } = report.point
  match finding {
    :measured(run, reading) =>
      "point={number} run={run} {load_fields(load)} {verdict_fields(reading, factor)}"
    :unmeasured(plate) => "point={number} run=none {load_fields(load)} error=none uncertainty=none"
      + " limit={plate.limit_at(factor)} verdict={finding.verdict(factor).name}"
  }
}
