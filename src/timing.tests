import ./load { Load }
import ./nameplate { Limit, MeterConstant }

fn meter_with(constant: MeterConstant) -> Meter {
  Meter(Nameplate { serial: "A", constant, rating: 60, limit: 1 }, 1, Load {}, 0)
}

// At 3,600 W the reference counts once a millisecond. A target of 0.1% takes 1,403 counts, and at
// 1,000 flashes to the kWh, the two ends take 1,250 each.
test "a run is longer for less power, a coarser meter or a finer target" {
  usual = Terms.by_hand(none)
  expect duration([meter_with(1000)], usual, 3600) == 3.903
  expect duration([meter_with(1000)], usual, 36) == 390.3
  expect duration([meter_with(1000), meter_with(100), meter_with(5000)], usual, 3600) == 26.403
  expect duration([meter_with(1000)], Terms.by_hand(0.01), 3600) == 16.643
}

test "a share of a limit is rounded down, but never below 0.0002" {
  cases: List<(Limit, Factor, List<Target>)> = [
    (1, 1.5, [0.15, 0.015, 0.0015]),
    (0.3999, 1, [0.0399, 0.0039, 0.0003]),
    (0.0199, 0.5, [0.0009, 0.0002, 0.0002]),
    (0.01, 0.5, [0.0005, 0.0002, 0.0002]),
    (10, 5, [5, 0.5, 0.05]),
  ]
  for (limit, factor, targets) in cases {
    plate = Nameplate { serial: "A", constant: 1000, rating: 60, limit }
    expect Share.all.map(share => target_for(plate, Terms { factor, precision: :of_limit(share) }))
      == targets
  }
}

test "the planned energy gives a reading" (
  plate: Nameplate,
  seed: Int,
  load: Load,
  target: Target,
  after: u64,
) {
  window = Window { after, until: i128(after) + energy_needed(plate, target) }
  expect measure(Meter(plate, seed, load, 0), window).uncertainty <= target
}
