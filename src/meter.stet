// A meter under test. Its errors are private to this module, so other code sees only its flashes.
import random
import sha256
import ./flaws { Flaws, HiddenError }
import ./load { Load }
import ./nameplate { Nameplate }
import ./units { Energy, kilowatt_hour, million, Window }

pub type Meter {
  pub readonly plate: Nameplate,
  flaws: Flaws,

  // At the present load, it flashes when the source has delivered `first_flash`, and again after
  // each further `spacing`.
  first_flash: Energy,
  spacing: Int,
  flashes_at_earlier_loads: i128 = 0,
}
  claim @plate.shortest_spacing() <= @spacing <= @plate.longest_spacing()

// A seed and a serial always give the same flaws. The meter starts partway to its first flash.
pub fn Meter.new(plate: Nameplate, seed: Int, load: Load, delivered: Energy) -> Meter {
  claim result.plate == plate and result.is_driven_at(load) and result.is_turning_by(delivered)

  digest = sha256.sha256("{seed} {plate.serial}")
  var rng = random.new(digest.be64(0) else panic("a digest has 32 bytes"))
  flaws = Flaws.draw(edit rng)
  spacing = spacing_with(plate, flaws.error_at(plate, load))
  Meter { plate, flaws, first_flash: delivered + 1 + rng.below(spacing), spacing }
}

// A meter that reads high flashes too often.
fn spacing_with(plate: Nameplate, error: HiddenError) -> Int {
  claim plate.shortest_spacing() <= result <= plate.longest_spacing()
  claim gives_error(plate, result, error.units)

  Int(i128(kilowatt_hour) * million / (million + error.units)) / plate.constant
}

// The flash that's already on its way stays where it is, and the new load spaces the later ones.
pub fn Meter.change_load(edit self, load: Load, delivered: Energy) {
  claim @is_same_meter_as(old self) and @is_driven_at(load)
  claim if (old self).is_turning_by(delivered) { @is_turning_by(delivered) }

  flashes = @flashes_at_this_load(delivered)
  @flashes_at_earlier_loads += flashes
  @first_flash += flashes * @spacing
  @spacing = spacing_with(@plate, @flaws.error_at(@plate, load))
}

// ## What the bench can see

fn Meter.flashes_at_this_load(self, delivered: Energy) -> i128 {
  if delivered < @first_flash { 0 } else { (delivered - @first_flash) / @spacing + 1 }
}

// How often it has flashed since it was connected.
pub fn Meter.total_flashes(self, delivered: Energy) -> i128 {
  @flashes_at_earlier_loads + @flashes_at_this_load(delivered)
}

// A meter's flashes from `first` to `last`, which are `intervals` flashes apart.
pub data FlashTrain { first: Energy, last: Energy, intervals: Int }

// Returns none unless the meter flashes at least twice in the window.
pub fn Meter.flashes_in(self, window: Window) -> FlashTrain? {
  claim if result is some(train) { window.after < train.first < train.last <= window.until }
  claim if result is some(train) { @gives_train(train) }

  // Less than one flash's energy is lost at each end.
  spec least_span = window.until - window.after - 2 * @plate.longest_spacing()
  claim if @is_turning_by(window.after) and least_span >= 0 {
    result is some(train) and train.last - train.first > least_span
  }

  before = @flashes_at_this_load(window.after)
  intervals = @flashes_at_this_load(window.until) - before - 1
  if intervals < 1 { return none }
  first = @first_flash + before * @spacing
  FlashTrain { first, last: first + intervals * @spacing, intervals: Int(intervals) }
}

// ## The truth, for claims

pub spec fn Meter.is_same_meter_as(self, other: Meter) -> Bool {
  @plate == other.plate and @flaws == other.flaws
}

// Whether its next flash is no further off than any two of its flashes could be.
pub spec fn Meter.is_turning_by(self, delivered: Int) -> Bool {
  @first_flash <= delivered + @plate.longest_spacing()
}

// Whether it's flashing with the error that its flaws give it at this load.
pub spec fn Meter.is_driven_at(self, load: Load) -> Bool {
  gives_error(@plate, @spacing, @hidden_error(load))
}

// The error that its flaws give it at this load, in parts per million.
pub spec fn Meter.hidden_error(self, load: Load) -> Int { @flaws.error_at(@plate, load).units }

// Flashes that are this far apart are off by this error, and by less than one part more.
spec fn gives_error(plate: Nameplate, spacing: Int, error: Int) -> Bool {
  (million + error) * plate.constant * spacing
    <= kilowatt_hour * million
    < (million + error + 1) * plate.constant * spacing
}

// Whether it really flashes at each end of the train, and that many flashes apart.
pub spec fn Meter.gives_train(self, train: FlashTrain) -> Bool {
  train.first >= @first_flash
    and (train.first - @first_flash) % @spacing == 0
    and train.last - train.first == train.intervals * @spacing
}

pub spec fn Meter.true_spacing(self) -> Int { @spacing }

// These two compare the meter's exact error at the present load with one in parts per million.
pub spec fn Meter.is_error_above(self, error: Int) -> Bool {
  kilowatt_hour * million > (million + error) * @plate.constant * @spacing
}

pub spec fn Meter.is_error_below(self, error: Int) -> Bool {
  kilowatt_hour * million < (million + error) * @plate.constant * @spacing
}

// No meter is fast by more than a quarter.
pub proof fn error_is_bounded(meter: Meter, error: Int) {
  require meter.is_error_above(error)
  claim error <= million / 4
}
