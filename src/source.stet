// The source, which drives the same energy through every meter and the reference.
import ./load { Load }
import ./units { energy_of, Energy, Millionths, Seconds, Watts, Window }

const settling_time: Seconds = 2

pub type Source {
  pub readonly load: Load = Load {},
  pub readonly is_on: Bool = false,
  pub readonly steady_power: Watts = 0,  // It gives this once it has settled.
  pub readonly settling_left: Seconds = 0,

  // All the energy that it has given. A flash is placed by what this reads when it comes, which is
  // exact however coarse the clock is.
  pub readonly delivered: Energy = 0,
}
  claim @steady_power == if @is_on { @load.power() } else { 0 }
  claim @is_on or @settling_left == 0
  claim every method except [advance] { @is_at_same_time_as(old self) }

pub fn Source.new() -> Source { Source {} }

pub fn Source.is_settling(self) -> Bool { @settling_left > 0 }

// It comes up from nothing after each change, so it averages half of its power on the way.
fn Source.settling_power(self) -> Watts { Millionths.units(@steady_power.units / 2) }

pub fn Source.power(self) -> Watts {
  if @is_settling() { @settling_power() } else { @steady_power }
}

// What `delivered` will be after this much more time, if nothing changes.
pub fn Source.delivered_after(self, time: Seconds) -> Energy {
  claim result == @exact_delivered_after(time.units)

  settling: Seconds = min(time, @settling_left)
  @delivered + energy_of(@settling_power(), settling) + energy_of(@steady_power, time - settling)
}

// The energy that it will give in this much time, from as soon as it's steady.
pub fn Source.steady_window(self, duration: Seconds) -> Window {
  Window {
    after: @delivered_after(@settling_left),
    until: @delivered_after(@settling_left + duration),
  }
}

pub fn Source.set(edit self, load: Load, is_on: Bool) {
  claim @load == load and @is_on == is_on and @delivered == old @delivered

  if load == @load and is_on == @is_on { return }
  @load = load
  @is_on = is_on
  @steady_power = if is_on { load.power() } else { 0 }
  @settling_left = if is_on { settling_time } else { 0 }
}

pub fn Source.advance(edit self, elapsed: Seconds) {
  claim @has_advanced(old self, elapsed)

  @delivered = @delivered_after(elapsed)
  @settling_left -= min(elapsed, @settling_left)
}

// ## For claims

// No time has passed. So if it has been turned on or changed, it has all of its 2 s to settle.
pub spec fn Source.is_at_same_time_as(self, earlier: Source) -> Bool {
  settling_left = if not @is_on {
    0
  } else if earlier.is_on and @load == earlier.load {
    earlier.settling_left
  } else {
    2
  }

  @settling_left == settling_left and @delivered == earlier.delivered
}

// Just this much time has passed, at the same settings.
pub spec fn Source.has_advanced(self, earlier: Source, elapsed: Seconds) -> Bool {
  @load == earlier.load
    and @is_on == earlier.is_on
    and @delivered == earlier.exact_delivered_after(elapsed.units)
    and @settling_left.units == max(0, earlier.settling_left.units - elapsed.units)
}

// This is `delivered_after` for claims, where nothing can overflow.
pub spec fn Source.exact_delivered_after(self, ms: Int) -> Int {
  settling_ms = min(ms, @settling_left.units)
  @delivered + @steady_power.units / 2 * settling_ms + @steady_power.units * (ms - settling_ms)
}
