// Decides how long a load has to run. It goes only by the nameplates, as a real bench has to.
import ./meter { error_is_bounded, Meter }
import ./nameplate { Factor, Nameplate }
import ./reading { measure }
import ./reference { count_at, energy_per_count }
import ./units { energy_of, Percent, Seconds, Thousandths, Watts, Window }

// The uncertainty that a run has to reach. Errors have four places, and can't be surer than this.
pub type Target = Percent where 0.0002 <= it <= 10
const finest_target: Percent = 0.0002

pub table Share | divisor: Int {
  tenth         | 10
  hundredth     | 100
  thousandth    | 1000
}

// A run has one target for the whole row, or a share of each meter's limit.
pub type Precision = fixed(Target) | of_limit(Share)

// What's asked of a run.
pub data Terms { factor: Factor, precision: Precision }

// In a caller's own run, a meter's target is a tenth of its limit, unless they ask for another.
pub fn Terms.by_hand(asked: Target?) -> Terms {
  claim result.factor == 1
  claim if asked is some(target) {
    result.precision == :fixed(target)
  } else {
    result.precision == :of_limit(:tenth)
  }

  Terms {
    factor: 1,
    precision: if asked is some(target) { :fixed(target) } else { :of_limit(:tenth) },
  }
}

// No reading's ratio of meter to reference reaches this many parts per million. That allows for a
// meter that's fast by a quarter, and for one count in the shortest run.
const ratio_bound = 1_400_000

pub fn target_for(plate: Nameplate, terms: Terms) -> Target {
  spec limit = plate.limit_at(terms.factor).units
  claim result.units == match terms.precision {
    :fixed(target) => target.units
    :of_limit(:tenth) => limit / 10
    :of_limit(:hundredth) => max(limit / 100, 2)
    :of_limit(:thousandth) => max(limit / 1000, 2)
  }

  match terms.precision {
    :fixed(target) => target
    :of_limit(share) => max(plate.limit_at(terms.factor).div(share.divisor, :down), finest_target)
  }
}

fn counts_needed(target: Target) -> Int { ratio_bound.ceil_div(target.units - 1) + 1 }

// Up to a flash's energy goes by before the count starts, and as much again after it stops.
pub fn energy_needed(plate: Nameplate, target: Target) -> Int {
  counts_needed(target) * energy_per_count + 2 * plate.longest_spacing()
}

// Returns how long the source has to be steady for the neediest meter.
pub fn duration(meters: [Meter], terms: Terms, power: Watts) -> Seconds {
  require power > 0
  claim every meter in meters {
    energy_of(power, result) >= energy_needed(meter.plate, target_for(meter.plate, terms))
  }

  var most = 0
  for meter in meters {
    most = max(most, energy_needed(meter.plate, target_for(meter.plate, terms)))
  }

  Thousandths.units(most.ceil_div(power.units))
}

// The planned energy reaches the target, whatever the meter's hidden error is.
pub proof fn energy_is_enough(meter: Meter, window: Window, target: Target) {
  require meter.is_turning_by(window.after)
  require window.until - window.after >= energy_needed(meter.plate, target)

  // There are enough flashes and counts for `measure` to work with.
  claim meter.flashes_in(window) is some(train)
    and train.intervals >= 1
    and count_at(train.last) - count_at(train.first) >= 2

  claim if measure(meter, window) returns reading { reading.uncertainty <= target }

  if measure(meter, window) returns reading {
    // There are enough counts for any ratio up to the bound, and this meter's is below it.
    prove (reading.counts - 1) * (target.units - 1) >= ratio_bound
    error_is_bounded(meter, reading.error.units - reading.uncertainty.units)
  }
}
