// Handles one connection: it reads each line, parses it, and sends the reply.
import net
import tasks
import server/listener
import ./protocol
import ./refusal { Refusal }
import ./state

const max_line_size = 1024

pub const options: listener.Options = listener.Options {
  idle_timeout: 24h,  // A script may sleep through a long run.
  read_timeout: 60s,
  shutdown_timeout: 4s,
  files_per_connection: 0,
  memory_per_connection: 128 << 10,  // This has room for the listing of a full row.
  limits: tasks.Limits { cpu: :per_slice(10s), memory: 4 << 20 },
}

pub fn handle_connection(edit connection: listener.Connection) {
  // A line without its newline never runs, since read_line returns only whole lines.
  claim before state.carry_out(command) {
    last protocol.parse(line) returned parsed
      and parsed == command
      and last listener.Connection.read_line(_, _) returned bytes
      and bytes.utf8_lossy() == line
  }

  loop {
    connection.mark_idle()  // A shutdown doesn't wait for a connection that is between requests.
    line = connection.read_line(max_line_size).utf8_lossy() catch :closed {
      return refuse_leftover(edit connection)
    }

    if line.is_blank() { continue }
    reply = state.carry_out(protocol.parse(line)) catch refusal {
      // The caller may be speaking another protocol, so its later lines mustn't run as commands.
      if refusal is :unknown { return connection.send("{refusal.reply()}\n") }
      refusal.reply()
    }

    connection.send("{reply}\n")
  }
}

// Whatever follows a caller's last newline may have been cut short, so it's never run.
fn refuse_leftover(edit connection: listener.Connection) {
  bytes = connection.buffered()
  leftover = bytes.strip_suffix("\r") else bytes  // That may be half of the line's ending.
  if leftover.size > max_line_size { fail listener.EndReason.too_long }
  if not leftover.utf8_lossy().is_blank() { connection.send("{Refusal.incomplete.reply()}\n") }
}

// These are constants so that turning a caller away needs no memory.
const crowded_goodbye = "{Refusal.crowded.reply()}\n"
const too_long_goodbye = "{Refusal.too_long.reply()}\n"

// The listener calls this whenever a connection ends, unless handle_connection returned normally.
pub fn send_goodbye(socket: net.Conn, reason: listener.EndReason) {
  match reason {
    :full => _ = Net.write(socket, crowded_goodbye)
    :too_long => _ = Net.write(socket, too_long_goodbye)
    :draining | :idle | :stopped(_) | :closed | :aborted => {}
  }
}
