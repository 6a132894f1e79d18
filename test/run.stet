// Tries the built server over real sockets, with the largest row, history and loads, and many
// callers. The program's path is in PROGRAM, and PORT is a free port.
import exec
import net
import settings
import tasks
import server/listener { Connection }

const row_size = 256

// Sends a command that has to succeed, and returns the first line of its reply.
fn ask(edit bench: Connection, command: Str) -> Text {
  bench.send("{command}\n")
  reply = bench.read_line(1024).utf8_lossy()
  if not reply.starts_with("OK") { panic("{command}: {reply}") }
  reply
}

fn ask_for_row(edit bench: Connection, command: Str) -> List<Text> {
  if not ask(edit bench, command).ends_with(" lines={row_size}") { panic("the row isn't full") }
  var lines = List<Text>()
  for _ in 0..row_size { lines.push(bench.read_line(1024).utf8_lossy()) }
  lines
}

fn finish_run(edit bench: Connection) {
  _ = ask(edit bench, "RUN 0.0002")
  while not ask(edit bench, "STATUS").ends_with("run=none") {
    _ = ask(edit bench, "SKIP 1000000000")
  }
}

// The coarsest meter sets the length of each run, so the finest flashes as often as it ever could.
fn try_the_extremes(port: net.Port) {
  socket = net.connect("127.0.0.1", port)
  var bench = listener.wrap_outgoing(socket.id(), 30s)
  for i in 0..row_size {
    _ = ask(edit bench, "CONNECT {i.zero_pad(64)} {if i % 2 == 0 { 1 } else { 100_000 }} 1000 10")
  }

  // A run at a microwatt comes first, and then more runs at a megawatt than the bench keeps.
  _ = ask(edit bench, "OUTPUT ON")
  for number in 1..=1100 {
    level = if number == 1 { "0.001" } else { "1000" }
    _ = ask(edit bench, "VOLTAGE {level}")
    _ = ask(edit bench, "CURRENT {level}")
    finish_run(edit bench)
    lines = ask_for_row(edit bench, "RESULT {number}")
    if not lines.all(line => line.contains(" uncertainty=0.0002 ")) { panic("a run was too short") }
  }
}

fn try_many_callers(port: net.Port) {
  results = tasks.map_index(100, _ => {
    socket = net.connect("127.0.0.1", port)
    var bench = listener.wrap_outgoing(socket.id(), 30s)
    ask_for_row(edit bench, "RESULT 1100")
  })

  if results.any(lines => lines != results[0]) { panic("callers got different results") }
}

// A caller that closes only its sending side gets every reply, so the whole batch has run.
fn try_long_batch(port: net.Port) {
  socket = net.connect("127.0.0.1", port)
  var bench = listener.wrap_outgoing(socket.id(), 30s)
  _ = ask(edit bench, "RESET")
  row = List.filled_by(row_size, i => "CONNECT {i.zero_pad(16)} 1000 60 1\n")
  bench.send("{row.join("")}POINT 230 5 0\nTEST\n")
  bench.flush()
  Net.shutdown(socket)

  var replies = List<Text>()
  loop {
    replies.push(bench.read_line(1024).utf8_lossy() catch :closed { break })
  }

  expected = List<Text>.filled(row_size, "OK") + ["OK point=1", "OK test=1 points=1"]
  if replies != expected { panic("a long batch got other replies") }
}

fn main() {
  program = Env.get("PROGRAM") else panic("PROGRAM isn't set")
  port = settings.port("PORT") else panic("PORT isn't set")
  command = exec.any_program(program, ["--listen", "127.0.0.1:{port}", "--speed", "1000000"])
  :started(server) = exec.start(command, exec.Start { output: :pipe, error: :inherit })
    else panic("the server didn't start")
  if Exec.stream(server, :output)?.next() is none { panic("the server didn't start") }

  try_the_extremes(port)
  try_many_callers(port)
  try_long_batch(port)
  if exec.stop(server, :term, 10s) is not :exited(0) { panic("the server didn't stop cleanly") }
}
