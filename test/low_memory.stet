// Starts the built server with too little memory for 1,000 results, and fills it with them. The
// program's path is in PROGRAM, and PORT is a free port.
import exec
import net
import settings
import server/listener { Connection }

// Returns the first line of the reply, and drops the rest.
fn ask(edit bench: Connection, command: Str) -> Text {
  bench.send("{command}\n")
  reply = bench.read_line(1024).utf8_lossy() catch _ { panic("{command} got no reply") }
  (_, count) = reply.cut_text(" lines=")
  for _ in 0..(count?.to_int() else 0) { _ = bench.read_line(1024) }
  reply
}

fn expect_ok(edit bench: Connection, commands: [Text]) {
  for command in commands {
    reply = ask(edit bench, command)
    if not reply.starts_with("OK") { panic("{command}: {reply}") }
  }
}

fn set_up_full_row(edit bench: Connection) {
  expect_ok(edit bench, List.filled_by(256, i => "CONNECT {i.zero_pad(64)} 100000 60 1"))
  expect_ok(edit bench, ["VOLTAGE 230", "CURRENT 5", "PHASE 60", "OUTPUT ON"])
}

fn fill_with_results(edit bench: Connection) {
  for number in 1..=1000 {
    if not ask(edit bench, "RUN").starts_with("OK") { return }
    expect_ok(edit bench, ["SKIP 100", "RESULT {number}"])
  }

  panic("memory never ran short")
}

fn main() {
  program = Env.get("PROGRAM") else panic("PROGRAM isn't set")
  port = settings.port("PORT") else panic("PORT isn't set")
  script = "STET_MEMORY=32M exec \"$0\" --listen 127.0.0.1:{port} --speed 0"
  command = exec.any_program("sh", ["-c", script, copy Str(program)])
  :started(server) = exec.start(command, exec.Start { output: :pipe, error: :inherit })
    else panic("the server didn't start")
  if Exec.stream(server, :output)?.next() is none { panic("the server didn't start") }

  socket = net.connect("127.0.0.1", port)
  var bench = listener.wrap_outgoing(socket.id(), 30s)
  set_up_full_row(edit bench)
  fill_with_results(edit bench)
  expect_ok(edit bench, ["OUTPUT OFF"])

  if exec.stop(server, :term, 10s) is not :exited(0) { panic("the server didn't stop cleanly") }
}
