const plate = Nameplate { serial: "A", constant: 1000, rating: 60, limit: 1 }

test "errors and uncertainties match ones worked out by hand" {
  // Ten flashes should take 10,000 counts.
  cases: List<(Int, Percent, Percent)> = [
    (10_000, 0, 0.0102),
    (9_950, 0.5025, 0.0103),
    (10_100, -0.9901, 0.0100),
  ]
  for (counts, error, uncertainty) in cases {
    train = FlashTrain { first: 5, last: 5 + counts * 3_600_000_000, intervals: 10 }
    expect compare_with_reference(plate, train)
      == Reading { plate, train, counts, error, uncertainty }
  }
}

fn verdict_for(error: Percent, factor: Factor = 1) -> Verdict {
  train = FlashTrain { first: 0, last: 1000 * energy_per_count, intervals: 1 }
  Reading { plate, train, counts: 1000, error, uncertainty: 0.1 }.verdict(factor)
}

test "a meter whose uncertainty reaches the limit doesn't pass, on either side" {
  sign = each(1, -1)
  cases: List<(Percent, Verdict)> = [
    (0, :pass),
    (0.8999, :pass),
    (0.9, :unsure),
    (1.0999, :unsure),
    (1.1, :fail),
  ]
  for (error, verdict) in cases { expect verdict_for(error * sign) == verdict }
}

test "a factor moves the limit that a reading is judged by" {
  expect verdict_for(1.3999, 1.5) == :pass
  expect verdict_for(1.4, 1.5) == :unsure
  expect verdict_for(-0.6, 0.5) == :fail
}
