// Carries out a command on the bench, and words its reply.
import ./bench { Bench }
import ./load { Load }
import ./nameplate { Nameplate }
import ./protocol { Command }

// Returns the reply, without its last newline.
pub fn carry_out(edit bench: Bench, command: Command) -> Text {
  match command {
    :connect(plate) => bench.connect(plate)
    :disconnect(serial) => bench.disconnect(serial)
    :meters => return listing(bench.meters.map(meter_line))
    :voltage(voltage) => bench.set_load(Load { ..bench.load, voltage })
    :current(current) => bench.set_load(Load { ..bench.load, current })
    :phase(phase) => bench.set_load(Load { ..bench.load, phase })
    :output(is_on) => bench.set_output(is_on)
    :status => return status(bench)
  }

  "OK"
}

fn listing(lines: [Text]) -> Text {
  var reply = "OK lines={lines.size}"
  for line in lines { reply.add("\n{line}") }
  reply
}

fn meter_line(plate: Nameplate) -> Text {
  "serial={plate.serial} constant={plate.constant} rating={plate.rating} limit={plate.limit}"
}

fn status(bench: Bench) -> Text {
  load = bench.load
  "OK output={if bench.is_on { "on" } else { "off" }} voltage={load.voltage}"
    + " current={load.current} phase={load.phase} power={load.power()}"
}
