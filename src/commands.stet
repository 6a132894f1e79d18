// Carries out a command on the bench, and words its reply.
import ./bench { Bench }
import ./nameplate { Nameplate }
import ./protocol { Command }

// Returns the reply, without its last newline.
pub fn carry_out(edit bench: Bench, command: Command) -> Text {
  match command {
    :connect(plate) => bench.connect(plate)
    :disconnect(serial) => bench.disconnect(serial)
    :meters => return listing(bench.meters.map(meter_line))
  }

  "OK"
}

fn listing(lines: [Text]) -> Text {
  var reply = "OK lines={lines.size}"
  for line in lines { reply.add("\n{line}") }
  reply
}

fn meter_line(plate: Nameplate) -> Text {
  "serial={plate.serial} constant={plate.constant} rating={plate.rating} limit={plate.limit}"
}
