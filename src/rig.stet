// The source, the row and their runs, with their rules. A command that's refused changes nothing.
import shared_state { Visitor }
import ./load { Load }
import ./meter { Meter }
import ./nameplate { Nameplate, Serial }
import ./reading { Reading }
import ./refusal { Refusal }
import ./run { is_sound, Run, RunResult }
import ./run_history { RunHistory }
import ./source { Source }
import ./timing { Terms }
import ./units { Seconds }

const max_meters = 256

pub type Rig {
  seed: Int,
  pub readonly meters: List<Meter> = [],
  pub readonly source: Source = Source(),
  pub readonly run: Run? = none,
  run_history: RunHistory = RunHistory(),
}
  // The current is never above the rating of any meter that's connected.
  claim every meter in @meters { @source.load.current <= meter.plate.rating }

  // Only time shortens the settling, or delivers any energy.
  claim every method except [advance] { @source.is_at_same_time_as(old @source) }

  // While the source is settling, none of the flashes that count has come yet.
  claim if @run is some(run) and @source.settling_left > 0 {
    every reading in run.result.readings { reading.train.first > @source.delivered }
  }

  // For as long as a run lasts, the source gives the load that its result names.
  claim if @run is some(run) { run.keeps_step_with(@source) }

  // A run's result is true of the row, at the load that it names.
  claim if @run is some(run) { run.result.is_true_of(@meters) }

  // Every meter has the error that belongs to the load that's set.
  claim every meter in @meters { meter.is_driven_at(@source.load) }

  claim every meter in @meters { meter.is_turning_by(@source.delivered) }

  claim every method except [connect, disconnect, reset] { @has_same_row_as(old self) }

  // Nothing rewrites a result, and only time can finish a run or bring its end nearer.
  claim every method { @keeps_results_of(old self) }
  claim every method except [advance, start_run] {
    @has_same_runs_as(old self) or @has_aborted_any_run_of(old self)
  }

  claim every method { @seed == old @seed }

pub fn Rig.new(seed: Int) -> Rig { Rig { seed } }

pub fn Rig.visit_tables(edit self, edit visitor: Visitor) {
  @run_history.visit_tables(edit visitor)
}

// Clears the rig for the next row. Results are kept, since their callers may still want them.
pub fn Rig.reset(edit self) {
  claim @run is none and @meters.is_empty() and not @source.is_on
  claim @source.load == Load { voltage: 0, current: 0, phase: 0 }

  @abort()
  @source.set(Load {}, false)
  @meters.clear()
}

// ## The row

pub fn Rig.connect(edit self, plate: Nameplate) {
  spec has_place = (old @meters).size < 256
    and every meter in old @meters { meter.plate.serial != plate.serial }
  claim succeeds == (has_place and not @source.is_on and @source.load.current <= plate.rating)
  claim if succeeds { @has_connected(old self, plate) }

  if @source.is_on { fail Refusal.live }
  if @meters.any(meter => meter.plate.serial == plate.serial) { fail Refusal.duplicate }
  if @meters.size >= max_meters { fail Refusal.row_full }
  if @source.load.current > plate.rating { fail Refusal.overcurrent }
  @meters.push(Meter(plate, @seed, @source.load, @source.delivered))
}

pub fn Rig.disconnect(edit self, serial: Serial) {
  claim succeeds == (not @source.is_on and (old @meters).any(meter => meter.plate.serial == serial))
  claim if succeeds { @has_disconnected(old self, serial) }

  if @source.is_on { fail Refusal.live }
  place = @meters.find_where(meter => meter.plate.serial == serial) else fail Refusal.no_meter
  _ = @meters.remove(place)
}

// ## The source

pub fn Rig.can_take(self, load: Load) -> Bool {
  @meters.all(meter => load.current <= meter.plate.rating)
}

pub fn Rig.set_load(edit self, load: Load) {
  claim succeeds
    == (old @run is none and (old @meters).all(meter => load.current <= meter.plate.rating))
  claim if succeeds { @source.load == load } else { identical(self, old self) }
  claim @source.is_on == old @source.is_on

  if @run is not none { fail Refusal.busy }
  if not @can_take(load) { fail Refusal.overcurrent }
  @source.set(load, @source.is_on)
  for edit meter in @meters { meter.change_load(load, @source.delivered) }
}

// Turning the output off is never refused, even in the middle of a run.
pub fn Rig.set_output(edit self, is_on: Bool) {
  claim @source.is_on == is_on and @source.load == old @source.load
  claim @run == if is_on { old @run } else { none }

  if not is_on { @abort() }
  @source.set(@source.load, is_on)
}

// ## Runs

pub data RunProgress { number: Int, time_left: Seconds }

pub fn Rig.start_run(edit self, terms: Terms) {
  claim succeeds == (old @run is none and not @meters.is_empty() and @source.steady_power > 0)
  claim if succeeds { @has_started_run(old self, terms) }
  claim identical(@run_history, old @run_history)
  claim if fails { identical(self, old self) }

  // No flash from before the run counts.
  claim if succeeds and @run is some(run) {
    every reading in run.result.readings { reading.train.first > @source.delivered }
  }

  if @run is not none { fail Refusal.busy }
  if @meters.is_empty() { fail Refusal.row_empty }
  if @source.steady_power == 0 { fail Refusal.no_power }
  @run = Run.start(@source, @meters, terms)
}

pub fn Rig.abort(edit self) {
  claim @run is none and @source == old @source and @meters == old @meters

  if @run.take() is not none { @run_history.record(:aborted) }
}

pub fn Rig.advance(edit self, elapsed: Seconds) {
  claim @source.has_advanced(old @source, elapsed)

  // A run ends exactly when its time is up, and by then each flash that it counts has come.
  claim if old @run is some(run) { (@run is none) == (elapsed >= run.time_left) }
  claim if old @run is some(run) and @run is none {
    every reading in run.result.readings { reading.train.last <= @source.delivered }
  }

  claim @has_run_for(old self, elapsed)

  @source.advance(elapsed)
  Run { result: run_result, time_left } = @run.take() else return
  if elapsed < time_left {
    @run = Run { result: run_result, time_left: time_left - elapsed }
  } else {
    @run_history.record(:finished(run_result))
  }
}

// Returns none if no run is in progress.
pub fn Rig.run_progress(self) -> RunProgress? {
  @run.map(run => RunProgress { number: @run_history.next_number, time_left: run.time_left })
}

pub fn Rig.run_result(self, number: Int) -> RunResult {
  claim if @run_history.outcome(number) is some(:finished(run_result)) {
    succeeds and result == run_result
  } else {
    fails
  }

  if @run_progress()?.number == number { fail Refusal.run_unfinished }
  match @run_history.outcome(number) {
    some(:finished(run_result)) => run_result
    some(:aborted) => fail Refusal.run_aborted
    none => fail Refusal.no_run
  }
}

// ## For claims

pub spec fn Rig.has_same_row_as(self, earlier: Rig) -> Bool {
  @meters.size == earlier.meters.size
    and every i, meter in @meters { meter.is_same_meter_as(earlier.meters[i]) }
}

pub spec fn Rig.has_connected(self, earlier: Rig, plate: Nameplate) -> Bool {
  any meter in @meters { meter.plate == plate and @meters == earlier.meters + [meter] }
}

pub spec fn Rig.has_disconnected(self, earlier: Rig, serial: Serial) -> Bool {
  any i, meter in earlier.meters {
    meter.plate.serial == serial and @meters == earlier.meters[..i] + earlier.meters[i + 1..]
  }
}

pub spec fn Rig.has_same_runs_as(self, earlier: Rig) -> Bool {
  @run == earlier.run and @run_history.next_number == earlier.run_history.next_number
}

pub spec fn Rig.has_started_run(self, earlier: Rig, terms: Terms) -> Bool {
  earlier.run is none
    and @run_history.next_number == earlier.run_history.next_number
    and @run is some(run)
    and run.result.factor == terms.factor
    and is_sound(run.result.readings, @meters, terms)
}

// A run's result is held until its time is up, and is then kept under its number.
pub spec fn Rig.has_run_for(self, earlier: Rig, elapsed: Seconds) -> Bool {
  match earlier.run {
    none => @has_same_runs_as(earlier)
    some(run) if elapsed >= run.time_left =>
      @run_history.has_added(earlier.run_history, :finished(run.result))
    some(run) => identical(@run_history, earlier.run_history)
      and @run == Run { ..run, time_left: run.time_left - elapsed }
  }
}

pub spec fn Rig.has_aborted_any_run_of(self, earlier: Rig) -> Bool {
  if earlier.run is none { return @has_same_runs_as(earlier) }
  @run is none and @has_aborted_run_of(earlier)
}

// Another run may have started since.
pub spec fn Rig.has_aborted_run_of(self, earlier: Rig) -> Bool {
  @run_history.has_added(earlier.run_history, :aborted)
}

// That run has ended. Unless it's too old to be kept, it finished, with this reading at this place.
pub spec fn Rig.has_given(self, number: Int, place: Int, reading: Reading) -> Bool {
  1 <= number < @run_history.next_number
    and if @run_history.outcome(number) is some(outcome) {
      outcome is :finished(run_result) and run_result.readings.get(place) == reading
    }
}

pub spec fn Rig.keeps_results_of(self, earlier: Rig) -> Bool {
  @run_history.keeps_results_of(earlier.run_history)
}
