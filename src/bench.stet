// The bench and its rules. A command that's refused changes nothing.
import ./load { Load }
import ./nameplate { Nameplate, Serial }
import ./refusal { Refusal }

const max_meters = 256

pub type Bench {
  pub readonly meters: List<Nameplate> = [],
  pub readonly load: Load = Load {},
  pub readonly is_on: Bool = false,
}
  // The current is never above the rating of any meter that's connected.
  claim every meter in @meters { @load.current <= meter.rating }

pub fn Bench.new() -> Bench { Bench {} }

// ## The row

pub fn Bench.connect(edit self, plate: Nameplate) {
  if @is_on { fail Refusal.live }
  if @meters.any(meter => meter.serial == plate.serial) { fail Refusal.duplicate }
  if @meters.size >= max_meters { fail Refusal.row_full }
  if @load.current > plate.rating { fail Refusal.overcurrent }
  @meters.push(plate)
}

pub fn Bench.disconnect(edit self, serial: Serial) {
  if @is_on { fail Refusal.live }
  place = @meters.find_where(meter => meter.serial == serial) else fail Refusal.no_meter
  _ = @meters.remove(place)
}

// ## The source

pub fn Bench.set_load(edit self, load: Load) {
  claim succeeds == (old @meters).all(meter => load.current <= meter.rating)
  claim if succeeds { @load == load } else { identical(self, old self) }

  if @meters.any(meter => load.current > meter.rating) { fail Refusal.overcurrent }
  @load = load
}

pub fn Bench.set_output(edit self, is_on: Bool) { @is_on = is_on }
