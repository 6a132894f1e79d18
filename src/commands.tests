import ./protocol

// Sends each line to the bench, and returns the last one's reply.
fn Bench.send(edit self, lines: Str) -> Text {
  var reply = ""
  for line in lines.lines() { reply = carry_out(edit self, protocol.parse(line)) }
  reply
}

// ## The row

test "meters are listed in the order that they were connected" {
  var bench = Bench()
  expect bench.send("METERS") == "OK lines=0"
  expect bench.send("CONNECT B 1000 60 1\nconnect C 1 5 2\nConnect  A 3200 0.5 0.2") == "OK"
  expect bench.send("DISCONNECT C") == "OK"
  expect bench.send("METERS") == """
    OK lines=2
    serial=B constant=1000 rating=60.000 limit=1.0000
    serial=A constant=3200 rating=0.500 limit=0.2000
    """
}

test "a serial names one meter" {
  var bench = Bench()
  expect bench.send("CONNECT A 1000 60 1") == "OK"
  expect bench.send("CONNECT A 500 5 2") fails :duplicate
  expect bench.send("DISCONNECT a") fails :no_meter
}

test "the row holds 256 meters" {
  var bench = Bench()
  for i in 0..256 { expect bench.send("CONNECT M{i} 1000 60 1") == "OK" }
  expect bench.send("CONNECT extra 1000 60 1") fails :row_full
}
