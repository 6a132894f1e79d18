# Meter Calibration Bench

A simulated bench for a lab's scripts to practice on. It drives a row of made-up electricity meters at the load that you set, counts each one's flashes against a finer reference, and reports its error, the counting uncertainty and a verdict. It can also take the row through a whole plan of loads.

    stet build
    tmp/main --listen 127.0.0.1:5025 --speed 0 --seed 1

- `--speed N` runs the bench's clock at N times real time (1 by default). At 0, only `SKIP` moves it.
- `--seed N` decides the hidden errors (random by default). With the same seed, the same nameplate always makes the same meter.

Then, in bash:

    exec 3<>/dev/tcp/127.0.0.1/5025
    printf '%s\n' 'CONNECT A 1000 60 1' 'CONNECT B 3200 10 0.5' 'CURRENT 20' 'CURRENT 5' \
      'VOLTAGE 230' 'PHASE 60' 'OUTPUT ON' RUN 'SKIP 30' 'RESULT 1' >&3
    head -n 12 <&3 | grep -vx OK

prints

    ERR overcurrent the current would be above a meter's rating
    OK run=1 remaining=26.437
    OK voltage=230.000 current=5.000 phase=60.000 lines=2
    serial=A flashes=3 counts=2990 error=0.3344 uncertainty=0.0337 limit=1.0000 verdict=pass
    serial=B flashes=12 counts=3742 error=0.2138 uncertainty=0.0269 limit=0.5000 verdict=pass

All callers share one bench, with no sign-in. A run or a test carries on if its caller disconnects. Nothing is saved when the server stops, so after a restart, runs and tests are numbered from 1 again.

Give the server 192 MB, since its results and reports can take 70 MB and its callers half of the whole. With less, it still starts, but a crowd may get callers disconnected, and once results fill the memory, `RUN` and `TEST` get `ERR no_memory` until a restart.

## A whole test plan

On a fresh server with `--speed 0 --seed 7`, this tests three meters at three points, with a wider limit at the light load:

    exec 3<>/dev/tcp/127.0.0.1/5025
    printf '%s\n' 'CONNECT B 1000 60 1' 'CONNECT D 1000 60 1' 'CONNECT F 1000 60 1' \
      'POINT 230 5 0' 'POINT 230 0.25 0 1.5' 'POINT 230 5 60' >&3
    if [ "$(head -n 6 <&3 | grep -c '^OK')" = 6 ]; then
      printf '%s\n' TEST 'SKIP 70' STATUS 'SKIP 1000' 'REPORT 1' 'REPORT 1 F' >&3
      head -n 12 <&3 | grep -vx OK
    else
      echo 'a meter or a point was refused'
    fi

prints

    OK test=1 points=3
    OK output=steady voltage=230.000 current=0.250 phase=0.000 power=57.500000 reference=20908 run=3 remaining=213.380 test=1 point=2
    OK points=3 lines=3
    serial=B verdict=pass failed=none unsure=none
    serial=D verdict=fail failed=1 unsure=none
    serial=F verdict=fail failed=3 unsure=none
    OK serial=F verdict=fail lines=3
    point=1 run=2 voltage=230.000 current=5.000 phase=0.000 error=0.9655 uncertainty=0.0065 limit=1.0000 verdict=pass
    point=2 run=3 voltage=230.000 current=0.250 phase=0.000 error=1.1804 uncertainty=0.0343 limit=1.5000 verdict=pass
    point=3 run=4 voltage=230.000 current=5.000 phase=60.000 error=1.1804 uncertainty=0.0343 limit=1.0000 verdict=fail

A meter's limit at a point is its own limit times the point's factor, rounded down to four places. At each point, the test sets the whole load and makes an ordinary numbered run, for a tenth of those limits. While some meter has had only `unsure` there, the row runs again, for a hundredth and lastly a thousandth, rounded down but never below 0.0002. A meter's reading for the point is its first that isn't `unsure`, or else its last. Its verdict is `fail` if it failed any point, else `unsure` if it stayed unsure at any, and else `pass`.

During a test, `VOLTAGE`, `CURRENT`, `PHASE`, `RUN`, `TEST`, `POINT` and `PLAN CLEAR` get `ERR busy`. However a test ends, the output goes off and the load is zeroed.

If one meter is holding up the row, any caller can send `NEXT`. That aborts the run in progress and starts the next point at once, or after the last point, ends the test with its report. Each meter keeps its reading from the runs that had finished at the point. The plan isn't changed.

**In a script, name the point that you mean to leave,** as in `NEXT 1`. A plain `NEXT` leaves whichever point the test has reached, so one that's late or sent twice skips the following point. `NEXT 1` then gets `ERR wrong_point`, and changes nothing.

During a point's first run, there are no readings to keep. `NEXT` then leaves every meter `unsure` at that point, so **no meter passes that test**, and the point's line in a report is like this:

    point=2 run=none voltage=230.000 current=0.250 phase=0.000 error=none uncertainty=none limit=1.5000 verdict=unsure

## Commands

A command is one line. Its reply is `OK` with any `name=value` fields, or `ERR`, a word from [src/refusal.stet](src/refusal.stet) and an explanation. A reply that ends in `lines=N` is followed by N lines. A refused command changes nothing, and an unknown one also closes the connection.

**A command needs its newline.** If you close your sending side partway through a line, that line doesn't run, since it may have been cut short. Unless it's blank, it gets `ERR incomplete` after the earlier replies, and then the connection closes.

You can send many commands in one batch, with two cautions:
- **A batch goes on after a refusal.** If a `POINT` is refused, a `TEST` later in the batch runs without it, and a meter that's bad at that point can pass. So check that every reply is `OK` before you send `TEST`, as the example above does.
- **A command is sure to have run only once you've read its reply.** If you close the socket sooner, a long batch may run only in part, so read every reply before closing. Closing only the sending side is safe.

| Command | What it does |
|-|-|
| `CONNECT serial constant rating limit` | Adds a meter, with its flashes per kWh (1 to 100000), its highest current in amps (up to 1000) and its error limit in percent (0.01 to 10). The output has to be off. |
| `DISCONNECT serial` | Removes a meter. The output has to be off. |
| `METERS` | Lists the row, with every flash that each meter has given. |
| `VOLTAGE volts`, `CURRENT amps` | Sets one, from 0 to 1000. It's refused during a run. |
| `PHASE degrees` | Sets how far the current lags, from -360 to 360. It's refused during a run. |
| `OUTPUT ON`, `OUTPUT OFF` | Switches the source. Turning it off aborts a run or a test. |
| `RUN [uncertainty]` | Measures the whole row, and replies with the run's number and its length in seconds. It runs long enough for that uncertainty in percent (0.0002 to 10), or else for a tenth of each meter's limit. |
| `STATUS` | Shows the output (`off`, `settling` or `steady`), the load, the watts, the reference's count, and the run with its remaining seconds, or `run=none`. During a test, it ends with `test=N point=K`. |
| `RESULT number` | Reports a finished run. A test's run has its point's limits. |
| `ABORT` | Ends the run in progress, if any, with no result, and its test with no report. |
| `SKIP seconds` | Moves the bench's clock forward, by up to 1000000000. |
| `RESET` | Aborts, turns the output off, zeroes the load and empties the row and the plan. Results and reports are kept. |
| `POINT volts amps degrees [factor]` | Adds a point to the plan, which holds 32. Its load needs some power, and has to be within the row's ratings. The factor is 0.5 to 5, and 1 by default. |
| `PLAN`, `PLAN CLEAR` | Lists the points, or removes them all. |
| `TEST` | Turns the output on, takes the row through the plan, and replies at once with the test's number. |
| `NEXT [point]` | Aborts a test's run, and moves the test on from its present point. If it names any other point, it gets `ERR wrong_point`. Outside a test, it gets `ERR not_testing`. |
| `REPORT number [serial]` | Gives each meter's verdict in a finished test, or one meter's reading at each point. The reports of the last 10 tests to finish are kept, however many are aborted. One that `NEXT` ended has finished. An aborted test gets `ERR aborted` while it's among the last 10 to end, and then `ERR no_test`. |

## How it measures

The source settles for 2 seconds after it's turned on or changed, and a run waits for that. The reference gives 1,000,000 counts per kWh. For each meter, the bench counts those from its first steady flash of the run to its last, and `flashes` leaves out that first one.

- The **error** is `(flashes / constant) / (counts / 1000000) - 1`, in percent. It's positive if the meter reads high.
- The **uncertainty** is what one count more or less would do to the error, plus its rounding.
- The **verdict** is `pass` if the error's size plus the uncertainty is less than the limit, `fail` if its size minus the uncertainty reaches the limit, and otherwise `unsure`. A finer run usually settles that.

A meter's hidden error varies with the current, the phase and the voltage, and is at most twice its limit. Most meters are good.

## What's proved, and what's tested

These are proved of the bench, for any order of commands.

**The source and the row**
- The current is never above a connected meter's rating. Between runs, any load within the ratings is accepted. With the output off, so is any new meter that can take the current, until the row has 256.
- The source settles for 2 seconds after it's turned on or changed, and while it stays on, only time shortens that.
- A refused command changes nothing. The row, the plan, the load and the output change only by their own commands or `RESET`, except that a test also sets the load and the output. A connected meter keeps its nameplate and its hidden errors.
- Outside a test, `ABORT` ends just the run. `RESET` aborts any run or test, turns the output off, zeroes the load and empties the row and the plan.

**Runs,** including a test's runs, which use their point's limits
- A result counts only flashes that its meter really gives, and none that comes while the source is settling or before the run starts.
- A meter passes exactly when its error's size plus the uncertainty is less than its limit. It fails exactly when that size minus the uncertainty reaches the limit.
- A meter's hidden error, at the load that the result names, is within the uncertainty of the reported one. So a meter that's bad at that load never passes, and one that's good there never fails.
- Between runs, `RUN` is accepted whenever there's a meter, the output is on, the voltage and current are above zero, and the phase isn't a right angle. A run is long enough to give every meter the uncertainty that was asked for, or better.
- The output stays on, at one load, for as long as a run lasts. Only time finishes a run, and every flash that it counts has come by then. A run that you start with `RUN` finishes exactly when its length is up.
- The last 1,000 runs are kept. Each one's result stays under its number, unchanged, and a run that's aborted or unfinished has none.

**Tests**
- Between runs, `TEST` is accepted whenever there's a meter and a point, and no point is above a rating. None of its runs is then refused. However a test ends, the output is off and the load is zero.
- A point is repeated only while some meter has had nothing but `unsure` there, and at most twice.
- A finished test's report has every point of its plan and every meter of its row, and only `NEXT` can leave a point without readings.
- A meter passes a test only if it passed every point, against that point's limit. One that's bad at any point never passes, and one that's good at them all never fails.
- Each reading in a report is that meter's reading in the finished run that it names. None comes from a run that was cut short.
- A test gives the same report, and leaves the same bench, whether its time passes in one step or in many.
- `NEXT` is accepted exactly when a test is in progress, and is at the point that `NEXT` names, if it names one. It aborts the run, and starts the next point's first run or finishes the test. Each meter's reading for each point so far goes into the report unchanged, and `NEXT` adds none.
- A finished test's report stays under its number, unchanged, until ten later tests have finished. A test that's aborted or unfinished has none.

**Connections**
- A connection runs only commands that it parsed from whole lines, so a line without its newline never runs.

Apart from that, the proofs cover what a command does once it reaches the bench. They don't cover how it gets there, which includes parsing and the check on memory, or what goes into its reply. They also trust the formulas for the amount of power and for hidden errors, and Stet's reader of lines. These are only tested:
- **The numbers that you read,** including a report's `failed` and `unsure` lists. The text of results and reports is held to the rules above, on generated meters, loads, plans, seeds and times of `NEXT`, and to the flashes that a watcher of `METERS` sees.
- **A test's timing, and that no repeat is skipped.** Each of its runs starts as the one before ends, and takes its full time. Unless someone sends `NEXT`, a point gets all three runs if a meter stays `unsure` there.
- **Commands and the clock.** Parsing has examples at the ends of each range. Generated commands and pauses are compared with a plain model of the bench, which covers what each command asks of the bench, its refusals, `STATUS` and `METERS`.
- **The formulas** for power and hidden errors, and that a seed decides its meters.
- **The server.** Its options, racing callers, its time limits, long lines, `ERR incomplete` and `ERR crowded` are tested on a simulated network, and a crowd and a shortage of memory on the built program. That includes whether a test that starts has the memory to end.

That no number overflows or leaves its range is checked at run time, and tested with a full row, and a full plan, at the smallest and largest loads. The proofs say nothing of a command that fails such a check.

## The code

In src/, a line goes through talk, protocol, state and commands to bench, which has the plan and runs tests, with sequence, test_report and test_history. It drives rig, which has the rules for the source, the row and each run. Below that, source, meter, flaws and reference simulate the hardware, and timing, run and reading do the measuring, whose results run_history keeps. time_steps is only a proof.
