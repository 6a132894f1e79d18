import ./load { Load }
import ./nameplate { MeterConstant }

fn meter_with(constant: MeterConstant) -> Meter {
  Meter(Nameplate { serial: "A", constant, rating: 60, limit: 1 }, 1, Load {}, 0)
}

// At 3,600 W the reference counts once a millisecond. A target of 0.1% takes 1,403 counts, and at
// 1,000 flashes to the kWh, the two ends take 1,250 each.
test "a run is longer for less power, a coarser meter or a finer target" {
  expect duration([meter_with(1000)], none, 3600) == 3.903
  expect duration([meter_with(1000)], none, 36) == 390.3
  expect duration([meter_with(1000), meter_with(100), meter_with(5000)], none, 3600) == 26.403
  expect duration([meter_with(1000)], 0.01, 3600) == 16.643
}

test "the planned energy gives a reading" (
  plate: Nameplate,
  seed: Int,
  load: Load,
  target: Target,
  after: u64,
) {
  window = Window { after, until: i128(after) + energy_needed(plate, target) }
  expect measure(Meter(plate, seed, load, 0), window).uncertainty <= target
}
