// Why a command was refused. The caller gets "ERR", the case's name and its explanation.

pub table Refusal | explanation: Str {
  unknown         | "there is no such command"
  arguments       | "the command takes other arguments"
  value           | "an argument is malformed or out of range"
  duplicate       | "that meter is already connected"
  row_full        | "the row has no free place"
  no_meter        | "that meter isn't connected"
  live            | "turn the output off before changing the row"
  overcurrent     | "the current would be above a meter's rating"
  busy            | "a run is in progress"
  row_empty       | "no meter is connected"
  no_power        | "the output is off, or the load has no active power"
  no_memory       | "the server has no room for another result"
  no_run          | "there is no such run, or it's too old"
  running         | "that run hasn't finished"
  aborted         | "that run was aborted"
  plan_full       | "the plan has no room for another point"
  plan_empty      | "the plan has no points"
}

pub fn Refusal.reply(self) -> Text { "ERR {@name} {@explanation}" }
