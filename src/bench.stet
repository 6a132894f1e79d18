// The bench and its rules. A command that's refused changes nothing.
import ./load { Load }
import ./meter { Meter }
import ./nameplate { Nameplate, Serial }
import ./refusal { Refusal }
import ./source { Source }
import ./units { Seconds }

const max_meters = 256

pub type Bench {
  seed: Int,
  pub readonly meters: List<Meter> = [],
  pub readonly source: Source = Source(),
}
  // The current is never above the rating of any meter that's connected.
  claim every meter in @meters { @source.load.current <= meter.plate.rating }

pub fn Bench.new(seed: Int) -> Bench { Bench { seed } }

// ## The row

pub fn Bench.connect(edit self, plate: Nameplate) {
  if @source.is_on { fail Refusal.live }
  if @meters.any(meter => meter.plate.serial == plate.serial) { fail Refusal.duplicate }
  if @meters.size >= max_meters { fail Refusal.row_full }
  if @source.load.current > plate.rating { fail Refusal.overcurrent }
  @meters.push(Meter(plate, @seed, @source.load, @source.delivered))
}

pub fn Bench.disconnect(edit self, serial: Serial) {
  if @source.is_on { fail Refusal.live }
  place = @meters.find_where(meter => meter.plate.serial == serial) else fail Refusal.no_meter
  _ = @meters.remove(place)
}

// ## The source

pub fn Bench.set_load(edit self, load: Load) {
  claim succeeds == (old @meters).all(meter => load.current <= meter.plate.rating)
  claim if succeeds { @source.load == load } else { identical(self, old self) }

  if @meters.any(meter => load.current > meter.plate.rating) { fail Refusal.overcurrent }
  @source.set(load, @source.is_on)
  for edit meter in @meters { meter.change_load(load, @source.delivered) }
}

pub fn Bench.set_output(edit self, is_on: Bool) { @source.set(@source.load, is_on) }

// ## Time

pub fn Bench.advance(edit self, elapsed: Seconds) { @source.advance(elapsed) }
