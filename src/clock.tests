test "ticks of less than a millisecond add up" {
  started = Clock.monotonic()
  var clock = BenchClock(started, 3)
  var total: Seconds = 0
  for i in 1..=1000 { total += clock.tick(started + i * 100us) }
  expect total == 0.3
}
