// Works out a meter's error from its flashes and the reference's counts, and judges it.
import ./load { Load }
import ./meter { FlashTrain, Meter }
import ./nameplate { Factor, Nameplate }
import ./reference { count_at, counts_per_kwh, energy_per_count }
import ./units { kilowatt_hour, million, Percent, Window }

pub type Uncertainty = Percent where it > 0

pub data Reading {
  plate: Nameplate,
  train: FlashTrain,  // The rest is worked out from these flashes alone.
  counts: Int,        // The reference counted these between the first flash and the last.
  error: Percent,
  uncertainty: Uncertainty,
}

// The count starts and stops on a flash, so the meter's side is exact, and the reference's is off
// by less than one.
pub fn measure(meter: Meter, window: Window) -> Reading {
  claim result.plate == meter.plate and result.is_counted_from(meter)
  claim window.after < result.train.first < result.train.last <= window.until

  // The true error is within the uncertainty of the reported one.
  claim result.covers_error_of(meter)

  // A bad meter never passes, and a good one never fails.
  claim every factor: Factor { deserves(meter, factor, result.verdict(factor)) }

  // The count takes up nearly all of the window, and the uncertainty isn't padded.
  claim if meter.is_turning_by(window.after) {
    (result.counts + 1) * energy_per_count
      > window.until - window.after - 2 * meter.plate.longest_spacing()
  }

  claim result.is_tight()

  train = meter.flashes_in(window) else panic("a run is long enough for two flashes")
  reading = compare_with_reference(meter.plate, train)

  spec low = reading.lowest_ratio() * meter.plate.constant
  spec high = reading.highest_ratio() * meter.plate.constant
  proof one_count_is_enough(train.intervals, meter.true_spacing(), reading.counts, low, high)
  reading
}

fn compare_with_reference(plate: Nameplate, train: FlashTrain) -> Reading {
  require train.intervals >= 1, count_at(train.last) - count_at(train.first) >= 2
  claim result.plate == plate and result.train == train
  claim result.counts == count_at(train.last) - count_at(train.first)

  // The uncertainty covers one count more and one count less.
  claim result.lowest_ratio() * plate.constant * (result.counts + 1)
    <= train.intervals * counts_per_kwh * million
  claim result.highest_ratio() * plate.constant * (result.counts - 1)
    >= train.intervals * counts_per_kwh * million
  claim result.is_tight()

  counts = Int(count_at(train.last) - count_at(train.first))

  // The meter's energy over the reference's, to the nearest part per million.
  metered = i128(train.intervals) * counts_per_kwh * million
  actual = i128(counts) * plate.constant
  ratio = Int((2 * metered + actual) / (2 * actual))

  // The most that one count could move the ratio. Each `+ 1` allows for the ratio's rounding.
  uncertainty = (ratio + 1).ceil_div(counts - 1) + 1

  prove (uncertainty - 1) * (counts - 1) >= ratio + 1
  Reading {
    plate,
    train,
    counts,
    error: Percent.units(ratio - million),
    uncertainty: Percent.units(uncertainty),
  }
}

pub type Verdict = pass | fail | unsure

pub fn Reading.verdict(self, factor: Factor) -> Verdict {
  spec bound = @plate.limit_at(factor)
  claim (result is :pass) == (-bound < @error - @uncertainty and @error + @uncertainty < bound)
  claim (result is :fail) == (@error + @uncertainty <= -bound or bound <= @error - @uncertainty)

  limit = @plate.limit_at(factor)
  if @error.abs() + @uncertainty < limit { return :pass }
  if @error.abs() - @uncertainty >= limit { :fail } else { :unsure }
}

// ## Proofs

spec fn Reading.lowest_ratio(self) -> Int { million + @error.units - @uncertainty.units }
spec fn Reading.highest_ratio(self) -> Int { million + @error.units + @uncertainty.units }

// The uncertainty is at most one count's share of the ratio, plus two in the last place.
spec fn Reading.is_tight(self) -> Bool {
  (@uncertainty.units - 2) * (@counts - 1) <= million + @error.units
}

// Its flashes are ones that the meter gives, and its counts come between them.
pub spec fn Reading.is_counted_from(self, meter: Meter) -> Bool {
  meter.gives_train(@train)
    and @counts == @train.last / energy_per_count - @train.first / energy_per_count
}

pub spec fn Reading.covers_error_of(self, meter: Meter) -> Bool {
  meter.is_error_above(@error.units - @uncertainty.units)
    and meter.is_error_below(@error.units + @uncertainty.units)
}

// It's this meter's reading, and covers the error that the meter's flaws give it at this load.
pub spec fn Reading.is_true_of(self, meter: Meter, load: Load) -> Bool {
  @plate == meter.plate and (@error.units - meter.hidden_error(load)).abs() <= @uncertainty.units
}

pub proof fn reading_is_true(reading: Reading, meter: Meter, load: Load) {
  require reading.plate == meter.plate, reading.covers_error_of(meter), meter.is_driven_at(load)
  claim reading.is_true_of(meter, load)
}

spec fn deserves(meter: Meter, factor: Factor, verdict: Verdict) -> Bool {
  limit = meter.plate.limit_at(factor).units
  match verdict {
    :pass => meter.is_error_above(-limit) and meter.is_error_below(limit)
    :fail => meter.is_error_below(-limit) or meter.is_error_above(limit)
    :unsure => true
  }
}

// Bounds that hold for one count more and one count less also hold for the exact energy.
proof fn one_count_is_enough(flashes: Int, spacing: Int, counts: Int, low: Int, high: Int) {
  require flashes >= 1, counts >= 2
  require (flashes * spacing - counts * energy_per_count).abs() < energy_per_count
  require low * (counts + 1) <= flashes * counts_per_kwh * million <= high * (counts - 1)
  claim low * spacing < kilowatt_hour * million < high * spacing

  prove high * (counts - 1) * energy_per_count < high * flashes * spacing
  prove if low > 0 {
    low * flashes * spacing < low * (counts + 1) * energy_per_count
  }
}
