// The source, which drives the same energy through every meter and the reference.
import ./load { Load }
import ./units { energy_of, Energy, Millionths, Seconds, Watts, Window }

const settling_time: Seconds = 2

pub type Source {
  pub readonly load: Load = Load {},
  pub readonly is_on: Bool = false,
  pub readonly steady_power: Watts = 0,  // It gives this once it has settled.
  pub readonly settling_left: Seconds = 0,

  // All the energy that it has given. A flash is placed by what this reads when it comes, which is
  // exact however coarse the clock is.
  pub readonly delivered: Energy = 0,
}
  claim @steady_power == if @is_on { @load.power() } else { 0 }
  claim @is_on or @settling_left == 0

  // It settles for 2 s after it's turned on or changed, and only time can shorten that.
  claim every method except [advance] {
    @settling_left
      == if not @is_on {
        0
      } else if old @is_on and @load == old @load {
        old @settling_left
      } else {
        2
      }
  }

pub fn Source.new() -> Source { Source {} }

pub fn Source.is_settling(self) -> Bool { @settling_left > 0 }

// It comes up from nothing after each change, so it averages half of its power on the way.
fn Source.settling_power(self) -> Watts { Millionths.units(@steady_power.units / 2) }

pub fn Source.power(self) -> Watts {
  if @is_settling() { @settling_power() } else { @steady_power }
}

// What `delivered` will be after this much more time, if nothing changes.
pub fn Source.delivered_after(self, time: Seconds) -> Energy {
  claim result == @exact_delivered_after(time.units)

  settling: Seconds = min(time, @settling_left)
  @delivered + energy_of(@settling_power(), settling) + energy_of(@steady_power, time - settling)
}

// The energy that it will give in this much time, from as soon as it's steady.
pub fn Source.steady_window(self, duration: Seconds) -> Window {
  Window {
    after: @delivered_after(@settling_left),
    until: @delivered_after(@settling_left + duration),
  }
}

pub fn Source.set(edit self, load: Load, is_on: Bool) {
  claim @load == load and @is_on == is_on and @delivered == old @delivered

  if load == @load and is_on == @is_on { return }
  @load = load
  @is_on = is_on
  @steady_power = if is_on { load.power() } else { 0 }
  @settling_left = if is_on { settling_time } else { 0 }
}

pub fn Source.advance(edit self, elapsed: Seconds) {
  claim @delivered == (old self).exact_delivered_after(elapsed.units)
  claim @settling_left.units == max(0, (old @settling_left).units - elapsed.units)

  @delivered = @delivered_after(elapsed)
  @settling_left -= min(elapsed, @settling_left)
}

// This is `delivered_after` for claims, where nothing can overflow.
pub spec fn Source.exact_delivered_after(self, ms: Int) -> Int {
  settling_ms = min(ms, @settling_left.units)
  @delivered + @steady_power.units / 2 * settling_ms + @steady_power.units * (ms - settling_ms)
}
