fn power_at(phase: Degrees) -> Watts { Load { voltage: 230, current: 5, phase }.power() }

test "power follows the cosine of the phase, in either direction" {
  expect power_at(each(0, 180, -360)) == 1150
  expect power_at(each(60, -60, 120, 300)) == 575
  expect power_at(30) == 995.929214
}

test "a right angle makes no power at all, even at the largest load" {
  expect Load { voltage: 1000, current: 1000, phase: each(90, -90, 270) }.power() == 0
}

test "power is never more than voltage times current" (load: Load) {
  expect load.power().units <= load.voltage.units * load.current.units
}
