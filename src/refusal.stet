// Why a caller, a line or a command was refused. The caller gets "ERR", a word and an explanation.

// A row's name is only for the code, since some rows share a word. README.md lists every word.
pub table Refusal     | word: Str     | explanation: Str {
  crowded             | "crowded"     | "there are too many connections"
  too_long            | "too_long"    | "the line is too long"
  unknown             | "unknown"     | "there is no such command"
  arguments           | "arguments"   | "the command takes other arguments"
  value               | "value"       | "an argument is malformed or out of range"
  incomplete          | "incomplete"  | "the last line has no newline, so it didn't run"
  duplicate           | "duplicate"   | "that meter is already connected"
  row_full            | "row_full"    | "the row has no free place"
  no_meter            | "no_meter"    | "that meter isn't connected"
  live                | "live"        | "turn the output off before changing the row"
  overcurrent         | "overcurrent" | "the current would be above a meter's rating"
  busy                | "busy"        | "a run is in progress"
  row_empty           | "row_empty"   | "no meter is connected"
  no_power            | "no_power"    | "the output is off, or the load has no active power"
  no_memory           | "no_memory"   | "the server has no room for another result"
  no_run              | "no_run"      | "there is no such run, or it's too old"
  run_unfinished      | "running"     | "that run hasn't finished"
  run_aborted         | "aborted"     | "that run was aborted"
  plan_full           | "plan_full"   | "the plan has no room for another point"
  plan_empty          | "plan_empty"  | "the plan has no points"
  not_testing         | "not_testing" | "no test is in progress"
  wrong_point         | "wrong_point" | "the test isn't at that point"
  no_test             | "no_test"     | "there is no such test, or it's too old"
  test_unfinished     | "running"     | "that test hasn't finished"
  test_aborted        | "aborted"     | "that test was aborted"
  meter_not_in_report | "no_meter"    | "that meter wasn't in the test"
}

pub fn Refusal.reply(self) -> Text { "ERR {@word} {@explanation}" }
