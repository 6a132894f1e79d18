// What's printed on a meter, which is all that the bench knows of it before a run.
import ./units { Amps, kilowatt_hour, Percent, Thousandths }

pub type Serial = Text where is_serial(it)
pub type MeterConstant = Int where 1 <= it <= 100_000
pub type Rating = Amps where it > 0
pub type Limit = Percent where 0.01 <= it <= 10

// A test's point multiplies every meter's limit by its factor. Other runs have a factor of 1.
pub type Factor = Thousandths where 0.5 <= it <= 5
pub type ScaledLimit = Percent where 0.005 <= it <= 50

pub data Nameplate {
  serial: Serial,
  constant: MeterConstant,  // The flashes that it should give for each kWh.
  rating: Rating,           // The most current that it can take.
  limit: Limit,             // How far it may be off, either way.
}

pub fn Nameplate.limit_at(self, factor: Factor) -> ScaledLimit {
  // It's the exact product, rounded down.
  claim result.units * 1000 <= @limit.units * factor.units < (result.units + 1) * 1000

  Percent.units(@limit.units * factor.units / 1000)
}

// A meter's spacing is the energy between its flashes. The bench relies on that being within a
// factor of 5/4 of what the constant says.
pub fn Nameplate.shortest_spacing(self) -> Int { kilowatt_hour * 4 / 5 / @constant }
pub fn Nameplate.longest_spacing(self) -> Int { kilowatt_hour * 5 / 4 / @constant }

fn is_serial(text: Str) -> Bool {
  1 <= text.size <= 64 and text.bytes.all(c => c is 'a'..='z' | 'A'..='Z' | '0'..='9' | '-' | '_')
}
