// The bench and its rules. A command that's refused changes nothing.
import ./nameplate { Nameplate, Serial }
import ./refusal { Refusal }

const max_meters = 256

pub type Bench { pub readonly meters: List<Nameplate> = [] }

pub fn Bench.new() -> Bench { Bench {} }

// ## The row

pub fn Bench.connect(edit self, plate: Nameplate) {
  if @meters.any(meter => meter.serial == plate.serial) { fail Refusal.duplicate }
  if @meters.size >= max_meters { fail Refusal.row_full }
  @meters.push(plate)
}

pub fn Bench.disconnect(edit self, serial: Serial) {
  place = @meters.find_where(meter => meter.serial == serial) else fail Refusal.no_meter
  _ = @meters.remove(place)
}
