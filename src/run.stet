// One test of the whole row, at one load.
import ./load { Load }
import ./meter { Meter }
import ./plan { Target }
import ./reading { measure, Reading }
import ./source { Source }
import ./units { Seconds }

pub data Report { load: Load, readings: List<Reading> }

// Nothing that affects the flashes can change during a run without aborting it. So the report is
// worked out at the start, and held back until the time is up.
pub data Run { report: Report, time_left: Seconds }

pub fn Run.start(source: Source, meters: [Meter], asked: Target?) -> Run {
  require source.steady_power() > 0

  duration = plan.duration(meters, asked, source.steady_power())
  window = source.steady_window(duration)
  readings = meters.map(meter => measure(meter, window))
  Run { report: Report { load: source.load, readings }, time_left: source.settling_left + duration }
}
