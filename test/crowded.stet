// Starts the built server with few file descriptors, and connects until it has no room. The
// program's path is in PROGRAM, and PORT is a free port.
import exec
import net
import settings
import server/listener

const descriptors = 128

fn ask_for_meters(socket: net.Conn) -> Text {
  var bench = listener.wrap_outgoing(socket.id(), 30s)
  bench.send("METERS\n")
  bench.read_line(1024).utf8_lossy()
}

// Returns the callers who got in before one was turned away.
fn fill(port: net.Port) -> List<net.Conn> {
  var callers = List<net.Conn>()
  for _ in 0..descriptors {
    socket = net.connect("127.0.0.1", port)
    match ask_for_meters(socket) {
      "OK lines=0" => callers.push(socket)
      "ERR crowded there are too many connections" => return callers
      else => panic("a caller got the wrong reply")
    }
  }

  panic("nobody was turned away")
}

fn main() {
  program = Env.get("PROGRAM") else panic("PROGRAM isn't set")
  port = settings.port("PORT") else panic("PORT isn't set")
  script = "ulimit -n {descriptors} && exec \"$0\" --listen 127.0.0.1:{port}"
  command = exec.any_program("sh", ["-c", script, copy Str(program)])
  :started(server) = exec.start(command, exec.Start { output: :pipe, error: :inherit })
    else panic("the server didn't start")
  if Exec.stream(server, :output)?.next() is none { panic("the server didn't start") }

  callers = fill(port)
  if callers.size < descriptors / 2 { panic("only {callers.size} callers got in") }
  for caller in callers {
    if ask_for_meters(caller) != "OK lines=0" { panic("a caller lost its place") }
  }

  if exec.stop(server, :term, 10s) is not :exited(0) { panic("the server didn't stop cleanly") }
}
