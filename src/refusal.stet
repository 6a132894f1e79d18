// Why a command was refused. The caller gets "ERR", a word and an explanation.

pub table Refusal | explanation: Str {
  unknown         | "there is no such command"
  arguments       | "the command takes other arguments"
  value           | "an argument is malformed or out of range"
  incomplete      | "the last line has no newline, so it didn't run"
  duplicate       | "that meter is already connected"
  row_full        | "the row has no free place"
  no_meter        | "that meter isn't connected"
  live            | "turn the output off before changing the row"
  overcurrent     | "the current would be above a meter's rating"
  busy            | "a run is in progress"
  row_empty       | "no meter is connected"
  no_power        | "the output is off, or the load has no active power"
  no_memory       | "the server has no room for another result"
  no_run          | "there is no such run, or it's too old"
  running         | "that run hasn't finished"
  aborted         | "that run was aborted"
  plan_full       | "the plan has no room for another point"
  plan_empty      | "the plan has no points"
  not_testing     | "no test is in progress"
  wrong_point     | "the test isn't at that point"
  no_test         | "there is no such test, or it's too old"
  test_running    | "that test hasn't finished"
  test_aborted    | "that test was aborted"
  not_tested      | "that meter wasn't in the test"
}

// Some of REPORT's refusals share a word with others, but need their own explanations.
pub fn Refusal.word(self) -> Str {
  match self {
    :test_running => "running"
    :test_aborted => "aborted"
    :not_tested => "no_meter"
    else => @name
  }
}

pub fn Refusal.reply(self) -> Text { "ERR {@word()} {@explanation}" }
