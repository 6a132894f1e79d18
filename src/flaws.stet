// A made-up meter's hidden errors, and how they vary with the load.
import random
import ./load { Load }
import ./nameplate { Nameplate }
import ./units { Percent }

const usual_voltage = 230.0
const light_load = 0.05  // At this share of the rating, half of the light-load flaw shows.

// No meter is off by more than twice its limit.
pub type HiddenError = Percent where -20 <= it <= 20

// Each is the most that it adds to the error, in thousandths of the meter's limit.
pub type Flaws {
  gain: Int,        // This is the same at every load.
  light_load: Int,  // This grows as the current falls.
  phase: Int,       // This grows with the angle, and changes sign between lag and lead.
  voltage: Int,     // This grows away from the usual voltage.
}

// With these ranges, most meters are good, some are bad, and some are bad only at certain loads.
pub fn Flaws.draw(edit rng: random.Rng) -> Flaws {
  Flaws {
    gain: rng.between(-1100, 1100),
    light_load: rng.between(-450, 450),
    phase: rng.between(-350, 350),
    voltage: rng.between(-100, 100),
  }
}

pub fn Flaws.error_at(self, plate: Nameplate, load: Load) -> HiddenError {
  share_of_rating = F64(load.current.units) / F64(plate.rating.units)
  volts = F64(load.voltage.units) / 1000
  thousandths = F64(@gain)
    + F64(@light_load) * (light_load / (light_load + share_of_rating))
    + F64(@phase) * load.radians().sin()
    + F64(@voltage) * ((volts - usual_voltage) / (volts + usual_voltage))
  parts_per_million = (F64(plate.limit.units) * thousandths / 1000).round().to_int()
    else panic("each flaw is scaled by at most 1")
  Percent.units(parts_per_million)
}
