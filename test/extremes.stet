// Tries the built server over real sockets, with the largest row, history and loads, and many
// callers.
import tasks
import ./built_server { Caller, Server }

const row_size = 256

fn ask_for_row(edit caller: Caller, command: Str) -> List<Text> {
  reply = caller.ask_ok(command)
  if reply.listing.size != row_size { panic("the row isn't full") }
  reply.listing
}

fn finish_run(edit caller: Caller) {
  caller.expect_ok(["RUN 0.0002"])
  while not caller.ask_ok("STATUS").first_line.ends_with("run=none") {
    caller.expect_ok(["SKIP 1000000000"])
  }
}

// The coarsest meter sets the length of each run, so the finest flashes as often as it ever could.
fn try_the_extremes(server: Server) {
  var caller = server.connect()
  for i in 0..row_size {
    caller.expect_ok(["CONNECT {i.zero_pad(64)} {if i % 2 == 0 { 1 } else { 100_000 }} 1000 10"])
  }

  // A run at a microwatt comes first, and then more runs at a megawatt than the bench keeps.
  caller.expect_ok(["OUTPUT ON"])
  for number in 1..=1100 {
    level = if number == 1 { "0.001" } else { "1000" }
    caller.expect_ok(["VOLTAGE {level}", "CURRENT {level}"])
    finish_run(edit caller)
    lines = ask_for_row(edit caller, "RESULT {number}")
    if not lines.all(line => line.contains(" uncertainty=0.0002 ")) { panic("a run was too short") }
  }
}

fn try_many_callers(server: Server) {
  results = tasks.map_index(100, _ => {
    var caller = server.connect()
    ask_for_row(edit caller, "RESULT 1100")
  })

  if results.any(lines => lines != results[0]) { panic("callers got different results") }
}

// A caller that closes only its sending side gets every reply, so the whole batch has run.
fn try_long_batch(server: Server) {
  var caller = server.connect()
  caller.expect_ok(["RESET"])
  row = List.filled_by(row_size, i => "CONNECT {i.zero_pad(16)} 1000 60 1\n")
  caller.connection.send("{row.join("")}POINT 230 5 0\nTEST\n")
  caller.connection.flush()
  Net.shutdown(caller.socket)

  var replies = List<Text>()
  loop {
    replies.push(caller.read_line() catch :closed { break })
  }

  expected = List<Text>.filled(row_size, "OK") + ["OK point=1", "OK test=1 points=1"]
  if replies != expected { panic("a long batch got other replies") }
}

fn main() {
  server = Server.start("--speed 1000000")
  try_the_extremes(server)
  try_many_callers(server)
  try_long_batch(server)
  server.stop()
}
