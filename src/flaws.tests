const plate = Nameplate { serial: "A", constant: 1000, rating: 100, limit: 1 }
const perfect = Flaws { gain: 0, light_load: 0, phase: 0, voltage: 0 }

test "each flaw shows at its own kind of load" {
  usual = Load { voltage: 230, current: 95 }
  expect Flaws { ..perfect, gain: -500 }.error_at(plate, usual) == -0.5

  light = Flaws { ..perfect, light_load: 400 }
  expect light.error_at(plate, usual) == 0.02
  expect light.error_at(plate, Load { ..usual, current: 5 }) == 0.2

  phase = Flaws { ..perfect, phase: 300 }
  expect phase.error_at(plate, usual) == 0
  expect phase.error_at(plate, Load { ..usual, phase: -30 }) == -0.15

  voltage = Flaws { ..perfect, voltage: 100 }
  expect voltage.error_at(plate, usual) == 0
  expect voltage.error_at(plate, Load { ..usual, voltage: 690 }) == 0.05
}

test "no meter is off by more than twice its limit" (seed: Int, any_plate: Nameplate, load: Load) {
  var rng = random.new(seed)
  expect Flaws.draw(edit rng).error_at(any_plate, load).abs() <= any_plate.limit * 2
}

test "most meters are good, but not all" {
  var rng = random.new(1)
  load = Load { voltage: 230, current: 10 }
  errors = List.filled_by(1000, _ => Flaws.draw(edit rng).error_at(plate, load))
  expect 50 <= errors.count(error => error.abs() > plate.limit) <= 150
}
