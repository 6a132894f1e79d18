import ./protocol

const seed = 1

// Sends each line to the bench, and returns the last one's reply.
fn Bench.send(edit self, lines: Str) -> Text {
  var reply = ""
  for line in lines.lines() { reply = carry_out(edit self, protocol.parse(line)) }
  reply
}

// Returns the value of the reply's first `name=value`.
fn field(reply: Str, name: Str) -> Text {
  word = reply.words().first_where(word => word.starts_with("{name}="))
    else panic("the reply has no such field")
  word[name.size + 1..]
}

// ## The row

test "meters are listed in the order that they were connected" {
  var bench = Bench(seed)
  expect bench.send("METERS") == "OK lines=0"
  expect bench.send("CONNECT B 1000 60 1\nconnect C 1 5 2\nConnect  A 3200 0.5 0.2") == "OK"
  expect bench.send("DISCONNECT C") == "OK"
  expect bench.send("METERS") == """
    OK lines=2
    serial=B constant=1000 rating=60.000 limit=1.0000 flashes=0
    serial=A constant=3200 rating=0.500 limit=0.2000 flashes=0
    """
}

test "a serial names one meter" {
  var bench = Bench(seed)
  expect bench.send("CONNECT A 1000 60 1") == "OK"
  expect bench.send("CONNECT A 500 5 2") fails :duplicate
  expect bench.send("DISCONNECT a") fails :no_meter
}

test "the row holds 256 meters" {
  var bench = Bench(seed)
  for i in 0..256 { expect bench.send("CONNECT M{i} 1000 60 1") == "OK" }
  expect bench.send("CONNECT extra 1000 60 1") fails :row_full
}

test "the row can't be changed while the output is on" {
  var bench = Bench(seed)
  expect bench.send("CONNECT A 1000 60 1\nOUTPUT ON") == "OK"
  expect bench.send("CONNECT B 1000 60 1") fails :live
  expect bench.send("DISCONNECT A") fails :live
  expect bench.send("output off\nDISCONNECT A") == "OK"
}

// ## The source

test "each setting leaves the others alone" {
  var bench = Bench(seed)
  expect bench.send("VOLTAGE 230\nCURRENT 5\nPHASE -60\nVOLTAGE 120.5") == "OK"
  expect bench.send("OUTPUT ON\nSKIP 2\nSTATUS")
    .starts_with("OK output=steady voltage=120.500 current=5.000 phase=-60.000 power=301.250000 ")
}

// At this load, the reference counts once in each millisecond.
const load_3600_watts = "VOLTAGE 240\nCURRENT 15\nOUTPUT ON"

test "the source settles for two seconds after each change" {
  var bench = Bench(seed)
  expect bench.send("{load_3600_watts}\nSKIP {each("1", "10")}") == "OK"
  expect bench.send(each("VOLTAGE 230", "CURRENT 1", "PHASE 60", "OUTPUT OFF\nOUTPUT ON")) == "OK"
  expect field(bench.send("SKIP 1.999\nSTATUS"), "output") == "settling"
  expect field(bench.send("SKIP 0.001\nSTATUS"), "output") == "steady"
}

test "repeating a setting doesn't disturb the source" {
  var bench = Bench(seed)
  expect bench.send("{load_3600_watts}\nSKIP 2\n{load_3600_watts}") == "OK"
  expect field(bench.send("STATUS"), "output") == "steady"
}

test "the reference counts at half speed while settling, and stops with the output" {
  var bench = Bench(seed)
  expect field(bench.send("{load_3600_watts}\nSKIP 1\nSTATUS"), "power") == "1800.000000"
  expect field(bench.send("SKIP 4\nSTATUS"), "reference") == "4000"
  expect bench.send("OUTPUT OFF\nSKIP 100\nSTATUS")
    == "OK output=off voltage=240.000 current=15.000 phase=0.000 power=0.000000 reference=4000"
}

test "the weakest meter limits the current until it's disconnected" {
  var bench = Bench(seed)
  expect bench.send("CONNECT A 1000 60 1\nCONNECT weak 1000 6 1\nCONNECT C 1000 100 1") == "OK"
  expect bench.send("CURRENT 6") == "OK"
  expect bench.send("CURRENT 6.001") fails :overcurrent
  expect bench.send("STATUS").contains(" current=6.000 ")
  expect bench.send("DISCONNECT weak\nCURRENT 60") == "OK"
  expect bench.send("CURRENT 60.001") fails :overcurrent
}

test "a meter that's too weak for the current can't be connected" {
  var bench = Bench(seed)
  expect bench.send("CURRENT 10\nCONNECT A 1000 10 1") == "OK"
  expect bench.send("CONNECT B 1000 9.999 1") fails :overcurrent
}

test "a meter flashes about as often as its constant says, even while the source settles" {
  var bench = Bench(seed)
  expect bench.send("CONNECT A 100000 60 0.01\n{load_3600_watts}") == "OK"
  expect field(bench.send("SKIP 2\nMETERS"), "flashes") == "100"
  expect field(bench.send("SKIP 999\nMETERS"), "flashes").to_int() is some(99_980..=100_020)
}
