// What the source is set to, and the power that it makes.
import ./units { Amps, Degrees, Millionths, Volts, Watts }

pub data Load {
  voltage: Volts = 0,
  current: Amps = 0,
  phase: Degrees = 0,  // How far the current lags the voltage.
}

// Returns the size of the active power. The meters and the reference count it in either direction.
pub fn Load.power(self) -> Watts {
  claim (result > 0)
    == (@voltage > 0 and @current > 0 and @phase.abs() != 90 and @phase.abs() != 270)

  apparent = F64(@voltage.units * @current.units)
  if apparent == 0 or @phase.units.floor_mod(180_000) == 90_000 { return 0 }
  microwatts =
    (apparent * @radians().cos().abs()).round().to_int() else panic("a cosine is between -1 and 1")
  Millionths.units(max(microwatts, 1))
}

pub fn Load.radians(self) -> F64 { (F64(@phase.units) / 1000).to_radians() }
