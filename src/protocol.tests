test "a line that isn't a command is told from one with the wrong arguments" {
  expect parse(each("", "EAT pears", "GET / HTTP/1.1")) fails :unknown
  expect parse(each("CONNECT A 1000 60", "DISCONNECT", "METERS all")) fails :arguments
}

test "a nameplate is accepted at the ends of its ranges" {
  expect parse("CONNECT a 1 0.001 0.01") is :connect(_)
  expect parse("CONNECT {"Z".repeat(64)} 100000 1000 10") is :connect(_)
}

test "a nameplate is refused beyond its ranges" {
  for serial in ["a=b", "é", "Z".repeat(65)] {
    expect parse("CONNECT {serial} 1000 60 1") fails :value
  }

  for constant in ["0", "100001", "-1", "1.5", "9".repeat(30)] {
    expect parse("CONNECT A {constant} 60 1") fails :value
  }

  for rating in ["0", "-5", "1000.001", "5.0001", "nan"] {
    expect parse("CONNECT A 1000 {rating} 1") fails :value
  }

  for limit in ["0.0099", "10.0001", "1%"] {
    expect parse("CONNECT A 1000 60 {limit}") fails :value
  }
}

test "a setting, a skip and a target are accepted at the ends of their ranges" {
  cases: List<(Text, Command)> = [
    ("VOLTAGE 0", :voltage(0)),
    ("VOLTAGE 1000", :voltage(1000)),
    ("CURRENT 0", :current(0)),
    ("CURRENT 1000", :current(1000)),
    ("PHASE -360", :phase(-360)),
    ("PHASE 360", :phase(360)),
    ("SKIP 0", :skip(0)),
    ("SKIP 1000000000", :skip(1_000_000_000)),
    ("RUN 0.0002", :run(0.0002)),
    ("RUN 10", :run(10)),
  ]
  for (line, command) in cases { expect parse(line) == command }
}

test "a setting is refused beyond the source's range" {
  expect parse("{each("VOLTAGE", "CURRENT")} {each("-0.001", "1000.001", "5A")}") fails :value
  expect parse(each("PHASE 360.001", "PHASE -360.001", "OUTPUT 1")) fails :value
}

test "time can't be skipped backward, or without bound" {
  expect parse(each("SKIP -0.001", "SKIP 1000000000.001")) fails :value
}

test "a run's target is refused beyond its range" {
  expect parse("RUN {each("0", "0.0001", "-1", "10.0001")}") fails :value
}

test "a point is accepted at the ends of its ranges, and its factor is 1 by default" {
  lowest = Load { voltage: 0, current: 0, phase: -360 }
  highest = Load { voltage: 1000, current: 1000, phase: 360 }
  expect parse("POINT 0 0 -360 0.5") == :point(Point { load: lowest, factor: 0.5 })
  expect parse("POINT 1000 1000 360 5") == :point(Point { load: highest, factor: 5 })
  expect parse("POINT 1000 1000 360") == :point(Point { load: highest, factor: 1 })
}

test "a point is refused beyond its ranges" {
  expect parse("POINT {each("1000.001 5 0", "230 -1 0", "230 5 360.001")}") fails :value
  expect parse("POINT 230 5 0 {each("0.499", "5.001", "1.0001", "x")}") fails :value
  expect parse(each("POINT 230 5", "POINT 230 5 0 1 1")) fails :arguments
}

test "only the word CLEAR clears the plan" {
  expect parse(each("PLAN CLEAR", "plan clear", "PLAN Clear")) == :clear_plan
  expect parse("PLAN all") fails :value
  expect parse("PLAN CLEAR 1") fails :arguments
}

test "TEST takes nothing, and REPORT takes a number and perhaps a serial" {
  expect parse(each("TEST 1", "REPORT", "REPORT 1 A B")) fails :arguments
  expect parse(each("REPORT -1", "REPORT A", "REPORT 1 a=b")) fails :value
}

test "NEXT may take one whole number" {
  expect parse("NEXT") == :next(none) and parse("NEXT 0") == :next(0)
  expect parse("NEXT {each("x", "-1", "1.5", "9".repeat(30))}") fails :value
  expect parse("NEXT 1 2") fails :arguments
}

test "no arguments make the parser panic" (verb: Verb, arguments: List<Text>) {
  _ = parse("{verb.name} {arguments.join(" ")}") catch refusal {
    expect refusal is :arguments | :value
  }
}
