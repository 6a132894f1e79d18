// The one bench that all connections share. A command runs on a draft, so if it fails or panics,
// the bench stays as it was and the other connections carry on.
import shared_state { SharedState, Visitor }
import server/config
import ./bench { Bench }
import ./clock { BenchClock, Speed }
import ./commands
import ./protocol { Command }
import ./refusal { Refusal }

pub shared port Shared = SharedState<State>

pub type State { bench: Bench, clock: BenchClock }

fn State.visit_tables(edit self, edit visitor: Visitor) { @bench.visit_tables(edit visitor) }

pub fn new(seed: Int, speed: Speed) -> SharedState<State> {
  state = State { bench: Bench(seed), clock: BenchClock(Clock.monotonic(), speed) }
  shared_state.new(state, State.visit_tables)
}

// Returns the reply. No other command runs in the meantime. Nothing runs between commands either,
// so each one first brings the bench up to the present.
pub fn carry_out(command: Command) -> Text {
  // Only results take much memory, and a run can't end unless there's room to keep its result.
  if command is :run(_) and not config.has_memory_for_growth() { fail Refusal.no_memory }

  shared_state.change(Shared, (state, _) => {
    state.bench.advance(state.clock.tick(Clock.monotonic()))
    commands.carry_out(edit state.bench, command)
  })
}
