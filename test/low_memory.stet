// Starts the built server with too little memory for 1,000 results, and fills it with them. The
// program's path is in PROGRAM, and PORT is a free port.
import exec
import net
import settings
import server/listener { Connection }

// Returns the first line of the reply, and drops the rest.
fn ask(edit bench: Connection, command: Str) -> Text {
  bench.send("{command}\n")
  reply = bench.read_line(1024).utf8_lossy() catch _ { panic("{command} got no reply") }
  (_, count) = reply.cut_text(" lines=")
  for _ in 0..(count?.to_int() else 0) { _ = bench.read_line(1024) }
  reply
}

fn expect_ok(edit bench: Connection, commands: [Text]) {
  for command in commands {
    reply = ask(edit bench, command)
    if not reply.starts_with("OK") { panic("{command}: {reply}") }
  }
}

fn set_up_full_row(edit bench: Connection) {
  expect_ok(edit bench, List.filled_by(256, i => "CONNECT {i.zero_pad(64)} 100000 60 1"))
  expect_ok(edit bench, ["VOLTAGE 230", "CURRENT 5", "PHASE 60", "OUTPUT ON"])
}

// Returns how many runs there was room for.
fn fill_with_results(edit bench: Connection) -> Int {
  for finished in 0..1000 {
    if ask(edit bench, "RUN").starts_with("ERR no_memory ") { return finished }
    expect_ok(edit bench, ["SKIP 100", "RESULT {finished + 1}"])
  }

  panic("memory never ran short")
}

// Each run that starts gets its result, and every command but RUN works however full the memory is.
fn try_with(megabytes: Int, speed: Int) {
  program = Env.get("PROGRAM") else panic("PROGRAM isn't set")
  port = settings.port("PORT") else panic("PORT isn't set")
  script = "STET_MEMORY={megabytes}M exec \"$0\" --listen 127.0.0.1:{port} --speed {speed}"
  command = exec.any_program("sh", ["-c", script, copy Str(program)])
  :started(server) = exec.start(command, exec.Start { output: :pipe, error: :inherit })
    else panic("the server didn't start")
  if Exec.stream(server, :output)?.next() is none { panic("the server didn't start") }

  socket = net.connect("127.0.0.1", port)
  var bench = listener.wrap_outgoing(socket.id(), 30s)
  set_up_full_row(edit bench)
  finished = fill_with_results(edit bench)
  if finished < 10 * megabytes { panic("only {finished} runs fit in {megabytes} MB") }

  expect_ok(edit bench, ["ABORT", "OUTPUT OFF", "DISCONNECT {"0".repeat(64)}", "RESET"])
  set_up_full_row(edit bench)
  expect_ok(edit bench, ["SKIP 100", "STATUS", "METERS"])
  expect_ok(edit bench, List.filled_by(finished, i => "RESULT {i + 1}"))

  if exec.stop(server, :term, 10s) is not :exited(0) { panic("the server didn't stop cleanly") }
}

fn main() {
  for megabytes in [16, 24, 32, 48] {
    // With the clock running, any command can be the one that finishes a run.
    for speed in [0, 1_000_000] { try_with(megabytes, speed) }
  }
}
