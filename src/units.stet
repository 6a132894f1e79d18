// The quantities that the bench works in. All of them are exact.

pub type Thousandths = Decimal(3)
pub type Volts = Thousandths where 0 <= it <= 1000
pub type Amps = Thousandths where 0 <= it <= 1000
pub type Degrees = Thousandths where -360 <= it <= 360
pub type Seconds = Thousandths where it >= 0  // These are on the bench's clock.

pub type Millionths = Decimal(6)
pub type Watts = Millionths where 0 <= it <= 1_000_000

// One unit of a Percent is one part per million.
pub type Percent = Decimal(4)
pub const million = 1_000_000

// Energy is in nanojoules, which are microwatts times milliseconds.
pub type Energy = i128 where it >= 0
pub const kilowatt_hour = 3_600_000_000_000_000

pub fn energy_of(power: Watts, time: Seconds) -> Energy { i128(power.units) * time.units }

// A stretch of the energy that the source delivers. It leaves out `after`, and includes `until`.
pub data Window { after: Energy, until: Energy }
