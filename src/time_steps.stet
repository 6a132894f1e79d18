// Proves that it makes no difference to the bench how its time is cut into steps.
part of bench

// Two steps leave the whole bench as one does, and so any number of steps do.
pub fn two_steps_are_one(bench: Bench, first: Seconds, second: Seconds) -> ProofOnly<Bool> {
  claim succeeds and result

  var stepped = copy bench, whole = copy bench
  stepped.advance(first)
  spec midway = stepped
  stepped.advance(second)
  whole.advance(first + second)
  proof steps_join(bench, first, midway, second, stepped, first + second, whole)
  proof_only(identical(stepped, whole))
}

// `advance` goes from one of a test's runs to the next, and gives the rest of the time to the rig.
spec fn leads_to(start: Bench, time: Seconds, end: Bench) -> Bool {
  decreases max(0, start.most_runs_left())

  if start.is_testing() and start.rig.run is some(run) and run.time_left <= time {
    after_run(start) is some(next)
      and 0 <= next.most_runs_left() < start.most_runs_left()
      and leads_to(next, time - run.time_left, end)
  } else {
    after_wait(start.rig, time) is some(waited)
      and identical(end.rig, waited)
      and identical(
        (end.plan, end.sequence, end.test_history),
        (start.plan, start.sequence, start.test_history),
      )
  }
}

// These two let a claim name a step of `advance`. To a proof, each is none if that step panics.
fn after_run(bench: Bench) -> Bench? {
  var next = copy bench
  next.finish_run() catch _ { return none }
  next
}

fn after_wait(start: Rig, time: Seconds) -> Rig? {
  var next = copy start
  next.advance(time)
  next
}

// The run in progress ends in the first step, in the second, or in neither.
proof fn steps_join(
  start: Bench,
  first: Seconds,
  midway: Bench,
  second: Seconds,
  stepped: Bench,
  total: Seconds,
  whole: Bench,
) {
  require total == first + second
  require leads_to(start, first, midway), leads_to(midway, second, stepped)
  require leads_to(start, total, whole)
  decreases max(0, start.most_runs_left())
  claim identical(stepped, whole)

  if start.is_testing() and start.rig.run is some(run) and run.time_left <= first {
    if after_run(start) is some(next) {
      steps_join(next, first - run.time_left, midway, second, stepped, total - run.time_left, whole)
    }
  } else if start.is_testing() and start.rig.run is some(run) and run.time_left <= total {
    waits_join(start.rig, first, run.time_left - first, run.time_left)
    prove identical(after_run(start), after_run(midway))
    if after_run(start) is some(next) { has_one_end(next, total - run.time_left, stepped, whole) }
  } else {
    waits_join(start.rig, first, second, total)
  }
}

proof fn has_one_end(start: Bench, time: Seconds, end: Bench, other: Bench) {
  require leads_to(start, time, end), leads_to(start, time, other)
  decreases max(0, start.most_runs_left())
  claim identical(end, other)

  if start.is_testing() and start.rig.run is some(run) and run.time_left <= time {
    if after_run(start) is some(next) { has_one_end(next, time - run.time_left, end, other) }
  }
}

proof fn waits_join(start: Rig, first: Seconds, second: Seconds, total: Seconds) {
  require total == first + second
  claim if after_wait(start, first) is some(midway)
      and after_wait(midway, second) is some(stepped)
      and after_wait(start, total) is some(whole) {
    identical(stepped, whole)
  }
}
