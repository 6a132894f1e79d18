// Starts the built server for the scripts beside this file, and talks to it over real sockets. The
// program's path is in PROGRAM, and PORT is a free port.
import exec
import net
import settings
import server/listener { Connection }

pub type Server { process: exec.Child, port: net.Port }

pub type Limit = megabytes(Int) | descriptors(Int)

// Returns once the server is listening.
pub fn Server.start(flags: Str = "", limit: Limit? = none) -> Server {
  program = Env.get("PROGRAM") else panic("PROGRAM isn't set")
  port = settings.port("PORT") else panic("PORT isn't set")
  setup = match limit {
    some(:megabytes(megabytes)) => "STET_MEMORY={megabytes}M"
    some(:descriptors(descriptors)) => "ulimit -n {descriptors} &&"
    none => ""
  }

  script = "{setup} exec \"$0\" --listen 127.0.0.1:{port} {flags}"
  command = exec.any_program("sh", ["-c", script, copy Str(program)])
  :started(process) = exec.start(command, exec.Start { output: :pipe, error: :inherit })
    else panic("the server didn't start")
  if Exec.stream(process, :output)?.next() is none { panic("the server didn't start") }
  Server { process, port }
}

pub fn Server.stop(take self) {
  if exec.stop(@process, :term, 10s) is not :exited(0) { panic("the server didn't stop cleanly") }
}

// The connection works only for as long as the socket is kept.
pub data Caller { connection: Connection, socket: net.Conn }

pub fn Server.connect(self) -> Caller {
  socket = net.connect("127.0.0.1", @port)
  Caller { connection: listener.wrap_outgoing(socket.id(), 30s), socket }
}

pub data Reply { first_line: Text, listing: List<Text> }

// Returns the whole reply, even if it's a refusal.
pub fn Caller.ask(edit self, command: Str) -> Reply {
  @connection.send("{command}\n")
  first_line = @read_line() catch _ { panic("{command} got no reply") }
  (_, count) = first_line.cut_text(" lines=")
  var listing = List<Text>()
  for _ in 0..(count?.to_int() else 0) { listing.push(@read_line()) }
  Reply { first_line, listing }
}

pub fn Caller.expect_ok(edit self, commands: [Text]) {
  for command in commands { _ = @ask_ok(command) }
}

// Panics if the command is refused.
pub fn Caller.ask_ok(edit self, command: Str) -> Reply {
  reply = @ask(command)
  if not reply.first_line.starts_with("OK") { panic("{command}: {reply.first_line}") }
  reply
}

pub fn Caller.read_line(edit self) -> Text { @connection.read_line(1024).utf8_lossy() }
