// A technician counts flashes by eye, from STATUS and METERS, and compares them with a result.
import ./bench { Bench }
import ./helpers { field, load_3600_watts, number }

fn Bench.send(edit self, lines: Str) -> Text { helpers.send(edit self, lines) }

data Glance { flashes: Int, reference: Int, is_settling: Bool, is_running: Bool }

fn Bench.glance(edit self) -> Glance {
  reply = @send("STATUS")
  Glance {
    flashes: number(@send("METERS"), "flashes"),
    reference: number(reply, "reference"),
    is_settling: field(reply, "output") == "settling",
    is_running: field(reply, "run") != "none",
  }
}

// At 3,600 W these flash every 10 to 100 ms, so a glance in each millisecond sees every flash.
type WatchableConstant = Int where 10_000 <= it <= 100_000

test "a result matches the flashes that are seen once the source is steady" (
  bench_seed: Int,
  constant: WatchableConstant,
  delay_ms: u8,
) {
  var bench = Bench(bench_seed)
  _ = bench.send("CONNECT A {constant} 60 10\n{load_3600_watts}\nSKIP 1.8")
  _ = bench.send("SKIP 0.{Int(delay_ms).zero_pad(3)}\nRUN")

  // Each flash that counts has what the reference read just before it and just after it.
  var seen = List<(Int, Int)>()
  var before = bench.glance()
  while before.is_running {
    _ = bench.send("SKIP 0.001")
    after = bench.glance()
    if after.flashes > before.flashes and not before.is_settling {
      seen.push((before.reference, after.reference))
    }

    before = after
  }

  reply = bench.send("RESULT 1")
  (first, last) = (seen[0], seen[seen.size - 1])
  expect number(reply, "flashes") == seen.size - 1
  expect last.0 - first.1 <= number(reply, "counts") <= last.1 - first.0
}
