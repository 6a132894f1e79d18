// The one bench that all connections share. A command runs on a draft, so if it fails or panics,
// the bench stays as it was and the other connections carry on.
import shared_state { SharedState }
import ./bench { Bench }
import ./commands
import ./protocol { Command }

pub shared port Shared = SharedState<State>

pub type State { bench: Bench }

pub fn new() -> SharedState<State> { shared_state.new(State { bench: Bench() }) }

// Returns the reply. No other command runs in the meantime.
pub fn carry_out(command: Command) -> Text {
  shared_state.change(Shared, (state, _) => commands.carry_out(edit state.bench, command))
}
