// The bench's clock, which runs at a multiple of real time.
import ./units { Seconds, Thousandths }

pub type Speed = Int where 0 <= it <= 1_000_000

pub type BenchClock { started: MonotonicTime, speed: Speed, last_reading: Seconds = 0 }

pub fn BenchClock.new(started: MonotonicTime, speed: Speed) -> BenchClock {
  BenchClock { started, speed }
}

// Returns the bench time since the last call. It's worked out from the start, so that frequent
// calls lose nothing to rounding.
pub fn BenchClock.tick(edit self, now: MonotonicTime) -> Seconds {
  ms = (now - @started).micros().mul_div(@speed, 1000, :floor)
    else panic("the server has run for centuries")
  reading = Thousandths.units(ms)
  elapsed = reading - @last_reading
  @last_reading = reading
  elapsed
}
