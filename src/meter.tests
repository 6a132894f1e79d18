import ./reading { measure }

const plate = Nameplate { serial: "A", constant: 1000, rating: 60, limit: 1 }

test "a meter that reads 20% high flashes 1,200 times in a kWh" {
  expect spacing_with(plate, 20) * 1200 == kilowatt_hour
  expect spacing_with(plate, -20) * 800 == kilowatt_hour
}

test "flaws depend on the seed and the serial, and not on when the meter is connected" {
  flaws = Meter(plate, 1, Load {}, 0).flaws
  expect Meter(plate, 1, Load { current: 5 }, 12345).flaws == flaws
  expect Meter(plate, 2, Load {}, 0).flaws != flaws
  expect Meter(Nameplate { ..plate, serial: "B" }, 1, Load {}, 0).flaws != flaws
}

test "a change of load neither adds a flash nor loses one" (seed: Int, load: Load, earlier: u8) {
  var meter = Meter(plate, seed, Load {}, 0)
  flashes = Int(earlier) + 1
  next_flash = meter.first_flash + meter.spacing * flashes

  // The change comes either just before the next flash, or exactly on the one before it.
  meter.change_load(load, next_flash - each(1, meter.spacing))
  expect meter.total_flashes(next_flash - 1) == flashes
  expect meter.total_flashes(next_flash) == flashes + 1
  expect meter.total_flashes(next_flash + meter.spacing) == flashes + 2
}

test "a window takes a flash at its end, but not one at its start" {
  meter = Meter(plate, 1, Load {}, 0)
  flashes: List<Energy> = List.filled_by(3, i => meter.first_flash + meter.spacing * i)
  expect meter.flashes_in(Window { after: flashes[0], until: flashes[2] })
    == FlashTrain { first: flashes[1], last: flashes[2], intervals: 1 }
  expect meter.flashes_in(Window { after: flashes[0] - 1, until: flashes[2] - 1 })
    == FlashTrain { first: flashes[0], last: flashes[1], intervals: 1 }
  expect meter.flashes_in(Window { after: flashes[0], until: flashes[2] - 1 }) is none
}

test "a reading finds the error that the flaws give at the latest load" (seed: Int, load: Load) {
  var meter = Meter(plate, seed, Load {}, 0)
  meter.change_load(load, kilowatt_hour)
  reading = measure(meter, Window { after: kilowatt_hour, until: 2 * kilowatt_hour })
  expect (reading.error - meter.flaws.error_at(plate, load)).abs() <= 0.0001
}
