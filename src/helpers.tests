// What the examples, the technician and the auditor share, to send commands and read replies.
import ./bench { Bench }
import ./commands { carry_out }
import ./protocol

pub const seed = 1

// At this load, the reference counts once in each millisecond.
pub const load_3600_watts = "VOLTAGE 240\nCURRENT 15\nOUTPUT ON"

// Sends each line to the bench, and returns the last one's reply. A .tests file can't share a
// method, so each one wraps this in its own.
pub fn send(edit bench: Bench, lines: Str) -> Text {
  var reply = ""
  for line in lines.lines() { reply = carry_out(edit bench, protocol.parse(line)) }
  reply
}

// Returns the value of the reply's first `name=value`.
pub fn field(reply: Str, name: Str) -> Text {
  word = reply.words().first_where(word => word.starts_with("{name}="))
    else panic("the reply has no such field")
  word[name.size + 1..]
}

pub fn number(reply: Str, name: Str) -> Int {
  field(reply, name).to_int() else panic("not a number")
}
