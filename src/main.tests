// These tests run the real main on a simulated network and clock, so a wait takes no time and a
// race can be repeated.
import net
import tasks
import server/scenarios { checkpoint, close, send_sigterm, wait, write_bytes }

const address = "127.0.0.1:8090"

fn with_server(speed: Speed = 0, seed: Int = 1, scenario: fn()) {
  scenarios.run(
    main,
    settings: ["--listen", address, "--speed", "{speed}", "--seed", "{seed}"],
    scenario,
  )
}

// Stops the server first, if it's running.
fn start_with(flags: Str) {
  arguments: List<Text> = "--listen {address} {flags}".words().map(word => copy word)
  scenarios.start(arguments)
}

// Sends text on the named connection, which stays open, and returns what arrives within a second.
fn send(connection: Str, text: Str) -> Text {
  write_bytes(connection, text, 1s).bytes().utf8_lossy()
}

test "callers share the bench, and a refusal leaves the connection open" with scenarios {
  with_server(() => {
    expect send("a", "\r\nCONNECT A 1000 60 1\r\n") == "OK\n"
    expect send("b", "DISCONNECT B\nDISCONNECT A\n")
      == "ERR no_meter that meter isn't connected\nOK\n"
  })
}

test "a command with bad arguments leaves the connection open" with scenarios {
  with_server(() => {
    expect send("a", "VOLTAGE\nVOLTAGE 230.0001\nMETERS\n").lines() == [
      "ERR arguments the command takes other arguments",
      "ERR value an argument is malformed or out of range",
      "OK lines=0",
    ]
  })
}

test "a refusal is sent with its word and its explanation" with scenarios {
  with_server(seed: 7, () => {
    for (line, reply) in [
      ("RUN", "ERR row_empty no meter is connected"),
      ("RESULT 1", "ERR no_run there is no such run, or it's too old"),
      ("CONNECT B 1000 60 1", "OK"),
      ("TEST", "ERR plan_empty the plan has no points"),
      ("RUN", "ERR no_power the output is off, or the load has no active power"),
      ("POINT 230 5 0", "OK point=1"),
      ("TEST", "OK test=1 points=1"),
      ("DISCONNECT B", "ERR live turn the output off before changing the row"),
      ("RESULT 1", "ERR running that run hasn't finished"),
      ("NEXT 2", "ERR wrong_point the test isn't at that point"),
      ("ABORT", "OK"),
      ("RESULT 1", "ERR aborted that run was aborted"),
    ] {
      expect send("a", "{line}\n") == "{reply}\n"
    }
  })
}

test "a full row and a full plan are each refused with their own word" with scenarios {
  with_server(() => {
    row = List.filled_by(257, i => "CONNECT M{i} 1000 60 1\n")
    expect send("a", row.join("")).ends_with("OK\nERR row_full the row has no free place\n")
    expect send("a", "POINT 230 5 0\n".repeat(33))
      .ends_with("OK point=32\nERR plan_full the plan has no room for another point\n")
  })
}

test "a batch goes on after a refusal, so a test runs without a refused point" with scenarios {
  with_server(() => {
    batch = "CONNECT F 1000 60 1\nPOINT 230 5 0\nPOINT 230 5 60 1,0\nTEST\n"
    expect send("a", batch).lines() == [
      "OK",
      "OK point=1",
      "ERR value an argument is malformed or out of range",
      "OK test=1 points=1",
    ]
  })
}

test "nothing runs after a line that isn't a command, or is too long" with scenarios {
  with_server(() => {
    unknown = write_bytes("a", "EAT pears\nCONNECT A 1000 60 1\n", 1s)
    expect unknown.bytes() == "ERR unknown there is no such command\n"
    expect unknown.is_closed()

    long = write_bytes("b", "METERS{" ".repeat(1024)}\nCONNECT A 1000 60 1\n", 1s)
    expect long.bytes() == "ERR too_long the line is too long\n"
    expect long.is_closed()

    expect send("c", "METERS\n") == "OK lines=0\n"
  })
}

test "only one of the callers who connect a meter at once succeeds" with scenarios {
  with_server(() => {
    replies =
      simulate(only: [], () => tasks.map_index(3, i => send("caller-{i}", "CONNECT A 1000 60 1\n")))
    expect replies.count(reply => reply == "OK\n") == 1
    expect replies.count(reply => reply.starts_with("ERR duplicate")) == 2
  })
}

test "a weak meter and a large current that race each other don't both get through" with scenarios {
  with_server(() => {
    lines = ["CONNECT weak 1000 5 1\n", "CURRENT 60\n"]
    replies = simulate(only: [], () => tasks.map_index(2, i => send("caller-{i}", lines[i])))
    expect replies.count(reply => reply == "OK\n") == 1
    expect replies.count(reply => reply.starts_with("ERR overcurrent")) == 1
  })
}

const light_load = "CONNECT A 1000 60 1\nVOLTAGE 240\nCURRENT 0.015\nOUTPUT ON\n"

test "only one of the callers who start a run at once gets it" with scenarios {
  with_server(() => {
    _ = send("a", light_load)
    replies = simulate(only: [], () => tasks.map_index(3, i => send("caller-{i}", "RUN\n")))
    expect replies.count(reply => reply == "OK run=1 remaining=3905.000\n") == 1
    expect replies.count(reply => reply.starts_with("ERR busy")) == 2
  })
}

test "a run carries on by the clock while its caller sleeps or is away" with scenarios {
  is_away = each(false, true)
  with_server(10, () => {
    _ = send("a", "{light_load}RUN\n")
    if is_away { close("a") }
    wait(385s)
    expect send("a", "RESULT 1\n").starts_with("ERR running")
    wait(6s)
    expect send("a", "RESULT 1\n").contains("\nserial=A ")
  })
}

test "the source settles by itself, unless the clock is stopped" with scenarios {
  (speed, output) = each((1, "steady"), (0, "settling"))
  with_server(speed, () => {
    expect send("a", "OUTPUT ON\nSTATUS\n").contains("output=settling")
    wait(2s)
    expect send("a", "STATUS\n").contains("output={output}")
  })
}

test "a shutdown doesn't wait for an idle caller" with scenarios {
  with_server(() => {
    expect send("a", "METERS\n") == "OK lines=0\n"
    since = checkpoint()
    send_sigterm()
    expect since.exit_codes() == [0]
    elapsed_ms = checkpoint().at - since.at
    expect elapsed_ms < 1000
  })
}

// ## Tests

// At 3.6 W, each of its runs takes over an hour.
const slow_plan =
  "CONNECT A 1000 60 1\nPOINT 240 0.015 0\nPOINT 120 0.03 0 0.5\nPOINT 240 0.03 60\n"

test "a test carries on by the clock with nobody connected, just as if it were skipped"
    with scenarios {
  with_server(() => {
    questions = "REPORT 1 A\nSTATUS\nMETERS\n"
    _ = send("a", "{slow_plan}TEST\nSKIP 3600000\n")
    skipped = send("a", questions)
    expect skipped.starts_with("OK serial=A ")
    close("a")

    start_with("--seed 1 --speed 1000")
    _ = send("a", "{slow_plan}TEST\n")
    close("a")
    wait(1h)
    expect send("b", questions) == skipped
  })
}

test "only one of the callers who start a test at once gets it, with the plan as it was then"
    with scenarios {
  with_server(() => {
    _ = send("a", slow_plan)
    lines = ["TEST\n", "TEST\n", "POINT 230 5 0\n"]
    replies = simulate(only: [], () => tasks.map_index(3, i => send("caller-{i}", lines[i])))
    points = if replies[2].starts_with("ERR busy") { 3 } else { 4 }
    expect replies[..2].sorted()
      == ["ERR busy a run is in progress\n", "OK test=1 points={points}\n"]
    expect send("a", "SKIP 3600000\nREPORT 1\n").starts_with("OK\nOK points={points} ")
  })
}

test "any caller can move a test on, and each of those who race moves it by one point"
    with scenarios {
  with_server(() => {
    _ = send("a", "{slow_plan}TEST\n")
    replies = simulate(only: [], () => tasks.map_index(4, i => send("caller-{i}", "next\n")))
    expect replies.sorted() == ["ERR not_testing no test is in progress\n", "OK\n", "OK\n", "OK\n"]
    expect send("a", "REPORT 1\n")
      == "OK points=3 lines=1\nserial=A verdict=unsure failed=none unsure=1,2,3\n"
  })
}

test "callers who race to leave a point leave just that one, if the test is at it" with scenarios {
  (present, named) = (each(1, 2), each(1, 2, 3))
  with_server(() => {
    _ = send("a", "{slow_plan}TEST\n{"NEXT\n".repeat(present - 1)}")
    replies =
      simulate(only: [], () => tasks.map_index(3, i => send("caller-{i}", "NEXT {named}\n")))
    moves = if named == present { 1 } else { 0 }
    expect replies.count(reply => reply == "OK\n") == moves
    expect replies.count(reply => reply.starts_with("ERR wrong_point ")) == 3 - moves
    expect send("a", "STATUS\n").ends_with(" test=1 point={present + moves}\n")
  })
}

test "NEXT is too late for a test that the clock has ended" with scenarios {
  with_server(1000, () => {
    _ = send("a", "{slow_plan}TEST\n")
    wait(1h)
    expect send("a", "NEXT\n").starts_with("ERR not_testing ")
    report = send("a", "REPORT 1 A\n")
    expect report.starts_with("OK serial=A ") and not report.contains("run=none")
  })
}

const two_point_plan = "CONNECT B 1000 60 1\nCONNECT F 1000 60 1\nPOINT 230 5 0\nPOINT 230 5 60\n"

test "a NEXT that's too late for its point leaves the next one alone" with scenarios {
  with_server(seed: 7, () => {
    _ = send("a", "{two_point_plan}TEST\n")
    expect send("a", "SKIP 66.319\nNEXT 1\n").starts_with("OK\nERR wrong_point ")
    expect send("a", "STATUS\n").ends_with(" run=3 remaining=26.437 test=1 point=2\n")
    expect send("a", "SKIP 1000\nREPORT 1\n").lines() == [
      "OK",
      "OK points=2 lines=2",
      "serial=B verdict=pass failed=none unsure=none",
      "serial=F verdict=fail failed=2 unsure=none",
    ]
  })
}

test "two callers who name the same point move the test on once" with scenarios {
  with_server(seed: 7, () => {
    _ = send("a", "{two_point_plan}TEST\n")
    expect send("a", "SKIP 20\nnext 1\nRESULT 2\n").starts_with("OK\nOK\nERR aborted ")
    expect send("b", "NEXT 1\n").starts_with("ERR wrong_point ")
    expect send("b", "STATUS\n")
      .ends_with(" reference=6069 run=3 remaining=26.437 test=1 point=2\n")
    expect send("a", "SKIP 1000\nREPORT 1\n").lines() == [
      "OK",
      "OK points=2 lines=2",
      "serial=B verdict=pass failed=none unsure=none",
      "serial=F verdict=fail failed=2 unsure=1",
    ]
  })
}

test "a report is refused for its test before its meter" with scenarios {
  with_server(() => {
    _ = send("a", "{slow_plan}TEST\nSKIP 3600000\nTEST\nABORT\nTEST\n")
    expect send("a", "REPORT 4 Z\nREPORT 3 Z\nREPORT 2 Z\nREPORT 1 Z\n").lines() == [
      "ERR no_test there is no such test, or it's too old",
      "ERR running that test hasn't finished",
      "ERR aborted that test was aborted",
      "ERR no_meter that meter wasn't in the test",
    ]
  })
}

// ## Limits on a connection

fn is_closed(connection: Str) -> Bool { write_bytes(connection, "", 100ms).is_closed() }

test "a caller may be silent for a day, and no longer" with scenarios {
  opening = each("", "\n", "{light_load}RUN\n")
  with_server(() => {
    _ = send("wakes", opening)
    _ = send("oversleeps", opening)
    wait(24h - 5s)
    expect send("wakes", "STATUS\n").starts_with("OK ")
    wait(10s)
    expect is_closed("oversleeps")
    expect not is_closed("wakes")
  })
}

test "a caller may pause for a minute in a line, and half a line never runs" with scenarios {
  earlier_line = each("", "STATUS\n")
  with_server(() => {
    _ = send("slow", "{earlier_line}VOLTAGE 23")
    _ = send("stuck", "{earlier_line}CURRENT 1")
    wait(57s)
    expect send("slow", "0\n") == "OK\n"
    wait(4s)
    expect is_closed("stuck")
    expect send("slow", "STATUS\n").contains(" voltage=230.000 current=0.000 ")
  })
}

test "half a line doesn't run when its caller hangs up" with scenarios {
  with_server(() => {
    _ = send("a", "CURRENT 1")
    close("a")
    wait(1s)
    expect send("b", "STATUS\n").contains(" current=0.000 ")
  })
}

// Sends a batch and closes the sending side. Returns all that arrives before the server closes.
fn send_and_finish(batch: [u8]) -> Text {
  socket = net.connect("127.0.0.1", 8090)
  expect Net.write(socket, batch) is :sent
  Net.shutdown(socket)
  var replies = List<u8>()
  loop {
    read = tasks.limit_waits(5s, () => Net.read(socket, edit replies, 4096))
    if read is :closed { return replies.utf8_lossy() }
    expect read is :ok(_)
  }
}

const incomplete = "ERR incomplete the last line has no newline, so it didn't run\n"

test "a last line with no newline is refused, unless it's blank" with scenarios {
  (leftover, refusal) = each(("TEST", incomplete), ("  ", ""))
  with_server(() => {
    expect send_and_finish("CONNECT B 1000 60 1\nPOINT 230 5 0\n{leftover}")
      == "OK\nOK point=1\n{refusal}"
    status = send("b", "STATUS\n")
    expect status.starts_with("OK output=off ") and status.ends_with(" run=none\n")
  })
}

test "wherever a batch is cut, its whole lines run and its caller hears of the rest"
    with scenarios {
  batch = "CONNECT A 1000 60 1\r\n \t\r\nVOLTAGE 230\nDISCONNECT é\nPOINT 230 5 60 1.5\n TEST\n"
  sent = batch.bytes[..each(0..=batch.size)]
  end_of_lines = sent.find_last('\n').map(at => at + 1) else 0
  refusal = if sent[end_of_lines..].trim().is_empty() { "" } else { incomplete }
  questions = "STATUS\nMETERS\nPLAN\n"
  with_server(() => {
    replies = write_bytes("a", sent[..end_of_lines], 1s).bytes().utf8_lossy()
    answers = send("a", questions)

    start_with("--seed 1 --speed 0")
    expect send_and_finish(sent) == replies + refusal
    expect send("b", questions) == answers
  })
}

test "a last line with no newline has the same limit as any other" with scenarios {
  (earlier_line, reply) = each(("", ""), ("PLAN\n", "OK lines=0\n"))
  (word, size, ending) = (each("METERS", ""), each(1023, 1024, 1025, 1026, 5000), each("", "\r"))
  refusal = if size > 1024 {
    "ERR too_long the line is too long\n"
  } else if word == "" {
    ""
  } else {
    incomplete
  }

  with_server(() => {
    expect send_and_finish(earlier_line + word.pad_end(size) + ending) == reply + refusal
  })
}

test "a browser's request gets no reply, and its body doesn't run" with scenarios {
  with_server(() => {
    expect send_and_finish("POST / HTTP/1.1\r\n\r\nVOLTAGE 230\n{each("", "TEST")}") == ""
    expect send("b", "STATUS\n").contains(" voltage=0.000 ")
  })
}

test "a line may have 1,024 bytes, and no more" with scenarios {
  ending = each("\n", "\r\n")
  with_server(() => {
    expect send("a", "METERS".pad_end(1024) + ending) == "OK lines=0\n"
    expect send("a", "METERS".pad_end(1025) + ending) == "ERR too_long the line is too long\n"
  })
}

test "a caller may leave a batch of replies unread for a minute, and no longer" with scenarios {
  batch = "STATUS\n".repeat(2000)
  with_server(() => {
    _ = write_bytes("slow", "{batch}VOLTAGE 230\n", 0s)
    _ = write_bytes("stuck", "{batch}CURRENT 1\n", 0s)
    wait(55s)
    expect send("a", "STATUS\n").contains(" voltage=0.000 ")
    expect send("slow", "").ends_with("\nOK\n")
    wait(10s)
    _ = send("stuck", "")
    expect send("a", "STATUS\n").contains(" voltage=230.000 current=0.000 ")
  })
}

// The real main has room for thousands in a scene, so test/crowded.stet is where that's filled.
fn serve_two_callers() -> u8 {
  options = listener.Options { ..talk.options, max_connections: 2 }
  with Shared = state.new(1, 0) {
    _ = listener.serve(
      "127.0.0.1",
      8090,
      options,
      _ => {},
      connection => talk.handle_connection(edit connection),
      talk.send_goodbye,
    )
  }

  0
}

test "a caller is turned away until there's room, and takes no sleeper's place" with scenarios {
  scenarios.run(serve_two_callers, () => {
    for caller in ["a", "b"] { expect send(caller, "METERS\n") == "OK lines=0\n" }
    wait(1h)
    late = write_bytes("c", "CONNECT A 1000 60 1\n", 10s)
    expect late.bytes() == "ERR crowded there are too many connections\n"
    expect late.is_closed()
    for caller in ["a", "b"] { expect send(caller, "METERS\n") == "OK lines=0\n" }

    close("a")
    wait(1s)
    expect send("d", "METERS\n") == "OK lines=0\n"
  })
}

test "a caller that has never spoken gives way to a new one" with scenarios {
  scenarios.run(serve_two_callers, () => {
    expect send("a", "METERS\n") == "OK lines=0\n"
    _ = send("silent", "")
    wait(5s)
    expect send("c", "METERS\n") == "OK lines=0\n"
    expect is_closed("silent") and not is_closed("a")
  })
}

test "a caller that takes minutes over a line gives way to a new one" with scenarios {
  scenarios.run(serve_two_callers, () => {
    for caller in ["a", "slow"] { expect send(caller, "METERS\n") == "OK lines=0\n" }
    for _ in 0..3 {
      _ = send("slow", " ")
      wait(30s)
    }

    expect not is_closed("slow")
    expect send("c", "METERS\n") == "OK lines=0\n"
    expect is_closed("slow") and not is_closed("a")
  })
}

// ## Options

fn result_with(flags: Str) -> Text {
  start_with(flags)
  _ = send("a", "CONNECT B 3200 5 2\nCONNECT C 500 100 10\n{light_load}RUN 0.0002\nSKIP 10000000\n")
  reply = send("a", "RESULT 1\n")
  close("a")
  expect reply.contains(" lines=3\n")
  reply
}

test "a seed repeats its meters, and another seed makes others" with scenarios {
  scenarios.run(main, autostart: false, () => {
    first = result_with("--seed 7")
    expect result_with("--seed 7") == first
    expect result_with("--seed 8") != first
  })
}

test "two odd seeds make different meters" with scenarios {
  (seed, reading) = each(
    (1, "flashes=158 counts=157129 error=0.5543 uncertainty=0.0008 limit=1.0000 verdict=pass"),
    (3, "flashes=156 counts=157603 error=-1.0171 uncertainty=0.0008 limit=1.0000 verdict=fail"),
  )
  with_server(seed: seed, () => {
    _ = send("a", "CONNECT A 1000 60 1\nVOLTAGE 230\nCURRENT 5\nOUTPUT ON\nRUN 0.001\nSKIP 1000\n")
    expect send("a", "RESULT 1\n").ends_with("\nserial=A {reading}\n")
  })
}

test "without a seed, each start makes other meters" with scenarios {
  scenarios.run(main, autostart: false, () => { expect result_with("") != result_with("") })
}

test "without a speed, the bench runs in real time" with scenarios {
  scenarios.run(main, autostart: false, () => {
    start_with("")
    _ = send("a", light_load)
    wait(2s)
    expect send("a", "RUN\n") == "OK run=1 remaining=3903.000\n"
    wait(3902s)
    expect send("a", "RESULT 1\n").starts_with("ERR running")
    wait(1s)
    expect send("a", "RESULT 1\n").starts_with("OK ")
  })
}

test "a bad option stops the server from starting" with scenarios {
  scenarios.run(main, autostart: false, () => {
    for flag in ["--speed=-1", "--speed 1000001", "--speed 0.5", "--seed x"] {
      expect scenarios.run_command("--listen {address} {flag}").exit_code == 2
    }
  })
}

test "a second server can't take the first one's address" with scenarios {
  with_server(() => {
    expect scenarios.run_command("--listen {address}").exit_code == 1
    expect send("a", "METERS\n") == "OK lines=0\n"
  })
}
