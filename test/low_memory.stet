// Fills the built server with results and reports, when it has too little memory for them all and
// when it has what README.md asks for. The program's path is in PROGRAM, and PORT is a free port.
import exec
import net
import settings
import server/listener { Connection }

// Returns the first line of the reply, and drops the rest.
fn ask(edit bench: Connection, command: Str) -> Text {
  bench.send("{command}\n")
  reply = bench.read_line(1024).utf8_lossy() catch _ { panic("{command} got no reply") }
  (_, count) = reply.cut_text(" lines=")
  for _ in 0..(count?.to_int() else 0) { _ = bench.read_line(1024) }
  reply
}

fn expect_ok(edit bench: Connection, commands: [Text]) {
  for command in commands {
    reply = ask(edit bench, command)
    if not reply.starts_with("OK") { panic("{command}: {reply}") }
  }
}

fn set_up_full_row(edit bench: Connection, limit: Str = "1") {
  expect_ok(edit bench, List.filled_by(256, i => "CONNECT {i.zero_pad(64)} 100000 60 {limit}"))
  expect_ok(edit bench, ["VOLTAGE 230", "CURRENT 5", "PHASE 60", "OUTPUT ON"])
}

// Returns how many runs there was room for.
fn fill_with_results(edit bench: Connection) -> Int {
  for finished in 0..1000 {
    if ask(edit bench, "RUN").starts_with("ERR no_memory ") { return finished }
    expect_ok(edit bench, ["SKIP 100", "RESULT {finished + 1}"])
  }

  panic("memory never ran short")
}

fn with_server<E>(megabytes: Int, speed: Int, script: fn(edit Connection) fails E) {
  program = Env.get("PROGRAM") else panic("PROGRAM isn't set")
  port = settings.port("PORT") else panic("PORT isn't set")
  line = "STET_MEMORY={megabytes}M exec \"$0\" --listen 127.0.0.1:{port} --speed {speed} --seed 7"
  command = exec.any_program("sh", ["-c", line, copy Str(program)])
  :started(server) = exec.start(command, exec.Start { output: :pipe, error: :inherit })
    else panic("the server didn't start")
  if Exec.stream(server, :output)?.next() is none { panic("the server didn't start") }

  socket = net.connect("127.0.0.1", port)
  var bench = listener.wrap_outgoing(socket.id(), 30s)
  script(edit bench)

  if exec.stop(server, :term, 10s) is not :exited(0) { panic("the server didn't stop cleanly") }
}

// Each run that starts gets its result, and every command but RUN works however full the memory is.
fn try_runs(edit bench: Connection, megabytes: Int) {
  set_up_full_row(edit bench)
  finished = fill_with_results(edit bench)
  if finished < 10 * megabytes { panic("only {finished} runs fit in {megabytes} MB") }

  expect_ok(edit bench, ["ABORT", "OUTPUT OFF", "DISCONNECT {"0".repeat(64)}", "RESET"])
  set_up_full_row(edit bench)
  expect_ok(edit bench, ["SKIP 100", "STATUS", "METERS"])
  expect_ok(edit bench, List.filled_by(finished, i => "RESULT {i + 1}"))
}

// With limits this tight, some meter is still unsure after each run, so a test takes all 96.
fn set_up_largest_test(edit bench: Connection) {
  expect_ok(edit bench, ["RESET"])
  set_up_full_row(edit bench, "0.01")
  expect_ok(edit bench, List.filled_by(32, i => "POINT 1000 {60 - i} 0"))
}

fn expect_reports(edit bench: Connection, last: Int) {
  for number in max(1, last - 9)..=last {
    expect_ok(edit bench, ["REPORT {number}", "REPORT {number} {255.zero_pad(64)}"])
  }
}

// Each test that starts gets its report. With the clock running, only TEST is sent until then.
fn try_tests(edit bench: Connection, megabytes: Int, speed: Int) {
  set_up_largest_test(edit bench)
  var started = 0
  loop {
    reply = ask(edit bench, "TEST")
    if reply.starts_with("ERR no_memory ") { break }
    if reply == "OK test={started + 1} points=32" {
      started += 1
      if started > 10 { panic("memory never ran short") }
    } else if not reply.starts_with("ERR busy ") {
      panic("TEST: {reply}")
    } else if speed == 0 {
      expect_ok(edit bench, ["SKIP 1000000000"])
    }
  }

  if started < megabytes / 12 { panic("only {started} tests fit in {megabytes} MB") }
  expect_reports(edit bench, started)
  expect_ok(edit bench, ["RESULT {96 * started}"])
  set_up_largest_test(edit bench)
}

// A test that's moved on from every point gets its report too, as other runs fill the memory.
fn try_moving_on(edit bench: Connection) {
  set_up_largest_test(edit bench)
  for number in 1..=100 {
    reply = ask(edit bench, "TEST")
    if number > 1 and reply.starts_with("ERR no_memory ") { return }
    if reply != "OK test={number} points=32" { panic("TEST: {reply}") }
    expect_ok(edit bench, List.filled(32, "NEXT"))
    expect_reports(edit bench, number)

    expect_ok(edit bench, ["VOLTAGE 230", "CURRENT 5", "OUTPUT ON"])
    for _ in 0..40 { expect_ok(edit bench, ["RUN", "SKIP 1000"]) }
  }

  panic("memory never ran short")
}

fn try_the_most_that_is_kept(edit bench: Connection) {
  set_up_full_row(edit bench)
  for _ in 0..1000 { expect_ok(edit bench, ["RUN", "SKIP 100"]) }
  set_up_largest_test(edit bench)
  for _ in 0..11 { expect_ok(edit bench, ["TEST", "SKIP 1000000000"]) }
  expect_reports(edit bench, 11)
  expect_ok(edit bench, ["RESULT {1000 + 96 * 11}"])

  // Tests that are aborted late replace every result, while the reports stay.
  for _ in 0..20 { expect_ok(edit bench, ["TEST", "SKIP 6000", "ABORT"]) }
  if not ask(edit bench, "RESULT {1000 + 96 * 11}").starts_with("ERR no_run ") {
    panic("the aborted tests had too few runs")
  }

  expect_reports(edit bench, 11)
}

fn main() {
  for megabytes in [16, 24, 32, 48] {
    // With the clock running, any command can be the one that finishes a run.
    for speed in [0, 1_000_000] {
      with_server(megabytes, speed, bench => try_runs(edit bench, megabytes))
      with_server(megabytes, speed, bench => try_tests(edit bench, megabytes, speed))
    }

    with_server(megabytes, 0, bench => try_moving_on(edit bench))
  }

  with_server(192, 0, bench => try_the_most_that_is_kept(edit bench))
}
