// The one bench that all connections share. A command runs on a draft, so if it fails or panics,
// the bench stays as it was and the other connections carry on.
import shared_state { SharedState, Visitor }
import server/config
import ./bench { Bench }
import ./clock { BenchClock, Speed }
import ./commands
import ./protocol { Command }
import ./refusal { Refusal }

const bytes_per_reading = 200  // That's with the longest serial.

pub shared port Shared = SharedState<State>

pub type State { bench: Bench, clock: BenchClock }

fn State.visit_tables(edit self, edit visitor: Visitor) { @bench.visit_tables(edit visitor) }

pub fn new(seed: Int, speed: Speed) -> SharedState<State> {
  state = State { bench: Bench(seed), clock: BenchClock(Clock.monotonic(), speed) }
  shared_state.new(state, State.visit_tables)
}

// Returns the reply. No other command runs in the meantime. Nothing runs between commands either,
// so each one first brings the bench up to the present.
pub fn carry_out(command: Command) -> Text {
  now = Clock.monotonic()

  // A test may have many runs to catch up on. Those are committed first, so that the check on
  // memory counts them, and so that a refusal doesn't throw them away.
  if is_testing() {
    shared_state.change(Shared, (state, _) => state.catch_up(now))
  }

  if is_short_of_memory_for(command) { fail Refusal.no_memory }

  shared_state.change(Shared, (state, _) => {
    state.catch_up(now)
    commands.carry_out(edit state.bench, command)
  })
}

fn State.catch_up(edit self, now: MonotonicTime) { @bench.advance(@clock.tick(now)) }

fn is_testing() -> Bool { shared_state.read(Shared, state => state.bench.is_testing()) }

// Only results take much memory, and a run or a test can't end unless there's room to keep them.
fn is_short_of_memory_for(command: Command) -> Bool {
  bytes = match command {
    :run(_) => 0  // The check leaves enough to spare for one result.
    :test => shared_state.read(Shared, state => memory_for_test(state.bench))
    else => return false
  }

  // A test in progress may be using up its room, but the answer then is that the bench is busy.
  not is_testing() and not config.has_memory_for_growth(bytes)
}

// At each point, a meter has up to three readings in runs and one in the report.
fn memory_for_test(bench: Bench) -> Int {
  bench.plan.size * bench.rig.meters.size * 4 * bytes_per_reading
}
