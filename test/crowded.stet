// Starts the built server with few file descriptors, and connects until it has no room.
import ./built_server { Caller, Server }

const descriptors = 128

// Returns the callers who got in before one was turned away.
fn fill(server: Server) -> List<Caller> {
  var callers = List<Caller>()
  for _ in 0..descriptors {
    var caller = server.connect()
    match caller.ask("METERS").first_line {
      "OK lines=0" => callers.push(caller)
      "ERR crowded there are too many connections" => return callers
      else => panic("a caller got the wrong reply")
    }
  }

  panic("nobody was turned away")
}

fn main() {
  server = Server.start(limit: :descriptors(descriptors))
  var callers = fill(server)
  if callers.size < descriptors / 2 { panic("only {callers.size} callers got in") }
  for edit caller in callers {
    if caller.ask("METERS").first_line != "OK lines=0" { panic("a caller lost its place") }
  }

  server.stop()
}
