// Fills the built server with results and reports, when it has too little memory for them all and
// when it has what README.md asks for.
import ./built_server { Caller, Server }

fn set_up_full_row(edit caller: Caller, limit: Str = "1") {
  caller.expect_ok(List.filled_by(256, i => "CONNECT {i.zero_pad(64)} 100000 60 {limit}"))
  caller.expect_ok(["VOLTAGE 230", "CURRENT 5", "PHASE 60", "OUTPUT ON"])
}

// Returns how many runs there was room for.
fn fill_with_results(edit caller: Caller) -> Int {
  for finished in 0..1000 {
    if caller.ask("RUN").first_line.starts_with("ERR no_memory ") { return finished }
    caller.expect_ok(["SKIP 100", "RESULT {finished + 1}"])
  }

  panic("memory never ran short")
}

fn with_server<E>(megabytes: Int, speed: Int, script: fn(edit Caller) fails E) {
  server = Server.start("--speed {speed} --seed 7", :megabytes(megabytes))
  var caller = server.connect()
  script(edit caller)
  server.stop()
}

// Each run that starts gets its result, and every command but RUN works however full the memory is.
fn try_runs(edit caller: Caller, megabytes: Int) {
  set_up_full_row(edit caller)
  finished = fill_with_results(edit caller)
  if finished < 10 * megabytes { panic("only {finished} runs fit in {megabytes} MB") }

  caller.expect_ok(["ABORT", "OUTPUT OFF", "DISCONNECT {"0".repeat(64)}", "RESET"])
  set_up_full_row(edit caller)
  caller.expect_ok(["SKIP 100", "STATUS", "METERS"])
  caller.expect_ok(List.filled_by(finished, i => "RESULT {i + 1}"))
}

// With limits this tight, some meter is still unsure after each run, so a test takes all 96.
fn set_up_largest_test(edit caller: Caller) {
  caller.expect_ok(["RESET"])
  set_up_full_row(edit caller, "0.01")
  caller.expect_ok(List.filled_by(32, i => "POINT 1000 {60 - i} 0"))
}

fn expect_reports(edit caller: Caller, last: Int) {
  for number in max(1, last - 9)..=last {
    caller.expect_ok(["REPORT {number}", "REPORT {number} {255.zero_pad(64)}"])
  }
}

// Each test that starts gets its report. With the clock running, only TEST is sent until then.
fn try_tests(edit caller: Caller, megabytes: Int, speed: Int) {
  set_up_largest_test(edit caller)
  var started = 0
  loop {
    reply = caller.ask("TEST").first_line
    if reply.starts_with("ERR no_memory ") { break }
    if reply == "OK test={started + 1} points=32" {
      started += 1
      if started > 10 { panic("memory never ran short") }
    } else if not reply.starts_with("ERR busy ") {
      panic("TEST: {reply}")
    } else if speed == 0 {
      caller.expect_ok(["SKIP 1000000000"])
    }
  }

  if started < megabytes / 12 { panic("only {started} tests fit in {megabytes} MB") }
  expect_reports(edit caller, started)
  caller.expect_ok(["RESULT {96 * started}"])
  set_up_largest_test(edit caller)
}

// A test that's moved on from every point gets its report too, as other runs fill the memory.
fn try_moving_on(edit caller: Caller) {
  set_up_largest_test(edit caller)
  for number in 1..=100 {
    reply = caller.ask("TEST").first_line
    if number > 1 and reply.starts_with("ERR no_memory ") { return }
    if reply != "OK test={number} points=32" { panic("TEST: {reply}") }
    caller.expect_ok(List.filled(32, "NEXT"))
    expect_reports(edit caller, number)

    caller.expect_ok(["VOLTAGE 230", "CURRENT 5", "OUTPUT ON"])
    for _ in 0..40 { caller.expect_ok(["RUN", "SKIP 1000"]) }
  }

  panic("memory never ran short")
}

fn try_the_most_that_is_kept(edit caller: Caller) {
  set_up_full_row(edit caller)
  for _ in 0..1000 { caller.expect_ok(["RUN", "SKIP 100"]) }
  set_up_largest_test(edit caller)
  for _ in 0..11 { caller.expect_ok(["TEST", "SKIP 1000000000"]) }
  expect_reports(edit caller, 11)
  caller.expect_ok(["RESULT {1000 + 96 * 11}"])

  // Tests that are aborted late replace every result, while the reports stay.
  for _ in 0..20 { caller.expect_ok(["TEST", "SKIP 6000", "ABORT"]) }
  if not caller.ask("RESULT {1000 + 96 * 11}").first_line.starts_with("ERR no_run ") {
    panic("the aborted tests had too few runs")
  }

  expect_reports(edit caller, 11)
}

fn main() {
  for megabytes in [16, 24, 32, 48] {
    // With the clock running, any command can be the one that finishes a run.
    for speed in [0, 1_000_000] {
      with_server(megabytes, speed, caller => try_runs(edit caller, megabytes))
      with_server(megabytes, speed, caller => try_tests(edit caller, megabytes, speed))
    }

    with_server(megabytes, 0, caller => try_moving_on(edit caller))
  }

  with_server(192, 0, caller => try_the_most_that_is_kept(edit caller))
}
