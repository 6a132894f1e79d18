// One measurement of the whole row, at one load.
import ./load { Load }
import ./meter { Meter }
import ./nameplate { Factor }
import ./reading { measure, Reading, reading_is_true }
import ./source { Source }
import ./timing { Terms }
import ./units { Seconds, Window }

pub data RunResult { load: Load, factor: Factor, readings: List<Reading> }

// Nothing that affects the flashes can change during a run without aborting it. So the result is
// worked out at the start, and held back until the time is up.
pub data Run { result: RunResult, time_left: Seconds }

pub fn Run.start(source: Source, meters: [Meter], terms: Terms) -> Run {
  require source.steady_power > 0
  proved require every meter in meters { meter.is_turning_by(source.delivered) }
  proved require every meter in meters { meter.is_driven_at(source.load) }
  claim result.keeps_step_with(source)
  claim result.result.is_true_of(meters) and result.result.factor == terms.factor
  claim is_sound(result.result.readings, meters, terms)
  claim every reading in result.result.readings { reading.train.first > source.delivered }

  duration = timing.duration(meters, terms, source.steady_power)
  readings = measure_row(meters, source.steady_window(duration), proof_only(terms))
  prove every i, meter in meters { readings[i].is_true_of(meter, source.load) } by {
    reading_is_true(readings[i], meter, source.load)
  }

  run_result = RunResult { load: source.load, factor: terms.factor, readings }
  Run { result: run_result, time_left: source.settling_left + duration }
}

fn measure_row(meters: [Meter], window: Window, terms: ProofOnly<Terms>) -> List<Reading> {
  proved require every meter in meters {
    meter.is_turning_by(window.after)
      and window.until - window.after
        >= timing.energy_needed(meter.plate, timing.target_for(meter.plate, terms))
  }

  claim is_sound(result, meters, terms)
  claim every reading in result {
    window.after < reading.train.first and reading.train.last <= window.until
  }

  meters.map(meter => {
    proof timing.energy_is_enough(meter, window, timing.target_for(meter.plate, terms))
    measure(meter, window)
  })
}

// The source is giving the run's load, and the flashes that count all come after it has settled and
// by the time that the run ends.
pub spec fn Run.keeps_step_with(self, source: Source) -> Bool {
  settled = source.exact_delivered_after(source.settling_left.units)
  end = source.exact_delivered_after(@time_left.units)
  source.is_on and source.load == @result.load and every reading in @result.readings {
    (source.settling_left == 0 or settled < reading.train.first) and reading.train.last <= end
  }
}

// Each meter has a reading, which is counted from its flashes, true to it and as sure as was asked.
pub spec fn is_sound(readings: [Reading], meters: [Meter], terms: Terms) -> Bool {
  readings.size == meters.size and every i, meter in meters {
    readings[i].plate == meter.plate
      and readings[i].is_counted_from(meter)
      and readings[i].covers_error_of(meter)
      and readings[i].uncertainty <= timing.target_for(meter.plate, terms)
  }
}

// Each meter has a reading, which is true of it at the load that the result names.
pub spec fn RunResult.is_true_of(self, meters: [Meter]) -> Bool {
  @readings.size == meters.size
    and every i, meter in meters { @readings[i].is_true_of(meter, @load) }
}

// A meter that's bad at the result's load never passes, and one that's good there never fails.
pub proof fn verdicts_are_deserved(run_result: RunResult, meters: [Meter], place: Size) {
  require run_result.is_true_of(meters), place < meters.size

  spec limit = meters[place].plate.limit_at(run_result.factor)
  spec is_good = meters[place].hidden_error(run_result.load).abs() < limit.units
  claim if run_result.readings[place].verdict(run_result.factor) returns verdict {
    if is_good { verdict is not :fail } else { verdict is not :pass }
  }
}
