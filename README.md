# Meter Calibration Bench

Certification labs use scripts to run long accuracy tests on electricity meters, and this is a simulated bench for those scripts to practice on. It's a server that takes text commands over TCP. Its meters are made up, and each has hidden errors for you to find.

A meter flashes once for each fixed amount of energy. The bench's source drives the meters at a **load**, which is a voltage, a current and a phase angle, and the bench compares their flashes with a finer reference. That gives each meter a **reading**: its error, the uncertainty of that error, and a verdict of `pass`, `fail` or `unsure` against the meter's error limit.

- The **row** is the meters that are connected. They all get the same load.
- A **run** measures the whole row once, at one load. It ends with a **result**, which has a reading for each meter.
- A **point** is a load at which you want the row to be judged, and the **plan** is your list of points.
- A **test** takes the row through the plan, and makes one to three runs at each point. It ends with a **report**, which says which meters passed.

## Test a row of meters

Build the server and start it.

    stet build
    tmp/main --listen 127.0.0.1:5025 --speed 0 --seed 7

Then run this in bash, in another terminal. It connects three meters, each with 1000 flashes per kWh, a rating of 60 amps and an error limit of 1%. It plans three points at 230 volts, and the second, at a light load, has a limit that's 1.5 times as wide. If all of that is accepted, it starts the test, looks in on it after 70 seconds, and reads its report. `SKIP` moves the bench's clock, so you don't have to wait.

    exec 3<>/dev/tcp/127.0.0.1/5025
    printf '%s\n' 'CONNECT B 1000 60 1' 'CONNECT D 1000 60 1' 'CONNECT F 1000 60 1' \
      'POINT 230 5 0' 'POINT 230 0.25 0 1.5' 'POINT 230 5 60' >&3
    if [ "$(head -n 6 <&3 | grep -c '^OK')" = 6 ]; then
      printf '%s\n' TEST 'SKIP 70' STATUS 'SKIP 1000' 'REPORT 1' 'REPORT 1 F' >&3
      head -n 12 <&3 | grep -vx OK
    else
      echo 'a meter or a point was refused'
    fi

That prints the following, with each plain `OK` left out.

    OK test=1 points=3
    OK output=steady voltage=230.000 current=0.250 phase=0.000 power=57.500000 reference=20908 run=3 remaining=213.380 test=1 point=2
    OK points=3 lines=3
    serial=B verdict=pass failed=none unsure=none
    serial=D verdict=fail failed=1 unsure=none
    serial=F verdict=fail failed=3 unsure=none
    OK serial=F verdict=fail lines=3
    point=1 run=2 voltage=230.000 current=5.000 phase=0.000 error=0.9655 uncertainty=0.0065 limit=1.0000 verdict=pass
    point=2 run=3 voltage=230.000 current=0.250 phase=0.000 error=1.1804 uncertainty=0.0343 limit=1.5000 verdict=pass
    point=3 run=4 voltage=230.000 current=5.000 phase=60.000 error=1.1804 uncertainty=0.0343 limit=1.0000 verdict=fail

`REPORT 1` has a line for each meter in test 1. B passed, D failed at point 1, and F failed at point 3. `REPORT 1 F` shows why: at point 3, F read 1.1804% high, give or take 0.0343%, and its limit there was 1%. Its reading at point 1 is from run 2, because run 1 left it `unsure` and the bench made a finer one.

With the clock running, you can send `STATUS` until it no longer shows your test, and then ask for the report.

## Running the server

- `--listen HOST:PORT` says where callers connect.
- `--speed N` runs the bench's clock at N times real time (1 by default). At 0, only `SKIP` moves it.
- `--seed N` decides the hidden errors (random by default). With the same seed, the same nameplate always makes the same meter.

All callers share one bench, with no sign-in. A run or a test carries on if its caller disconnects. Nothing is saved when the server stops, so after a restart, runs and tests are numbered from 1 again.

Give the server 192 MB, since its results and reports can take 70 MB and its callers half of the whole. With less, it still starts, but a crowd may get callers disconnected, and once results fill the memory, `RUN` and `TEST` get `ERR no_memory` until a restart.

## How it measures

The source settles for 2 seconds after it's turned on or changed, and a run waits for that. The reference gives 1,000,000 counts per kWh. For each meter, the bench counts those from its first steady flash of the run to its last, and `flashes` leaves out that first one.

- The **error** is `(flashes / constant) / (counts / 1000000) - 1`, in percent. It's positive if the meter reads high.
- The **uncertainty** is what one count more or less would do to the error, plus its rounding.
- The **verdict** is `pass` if the error's size plus the uncertainty is less than the limit, `fail` if its size minus the uncertainty reaches the limit, and otherwise `unsure`. A finer run usually settles that.

A meter's hidden error varies with the current, the phase and the voltage, and is at most twice its limit. Most meters are good.

## How a test works

A meter's limit at a point is its own limit times the point's factor, rounded down to four places. At each point, the test sets the whole load and makes an ordinary numbered run, for a tenth of those limits. While some meter has had only `unsure` there, the row runs again, for a hundredth and lastly a thousandth, rounded down but never below 0.0002. A meter's reading for the point is its first that isn't `unsure`, or else its last. Its verdict is `fail` if it failed any point, else `unsure` if it stayed unsure at any, and else `pass`.

During a test, `VOLTAGE`, `CURRENT`, `PHASE`, `RUN`, `TEST`, `POINT` and `PLAN CLEAR` get `ERR busy`. However a test ends, the output goes off and the load is zeroed.

### Moving a test on

If one meter is holding up the row, any caller can send `NEXT`. That aborts the run in progress and starts the next point at once, or after the last point, ends the test with its report. Each meter keeps its reading from the runs that had finished at the point. The plan isn't changed.

**In a script, name the point that you mean to leave,** as in `NEXT 1`. A plain `NEXT` leaves whichever point the test has reached, so one that's late or sent twice skips the following point. `NEXT 1` then gets `ERR wrong_point`, and changes nothing.

**`NEXT 1` names a point, and not a test.** It moves on whichever test is at point 1. If your test has ended and another caller's has started, it moves theirs on.

During a point's first run, there are no readings to keep. `NEXT` then leaves every meter `unsure` at that point, so **no meter passes that test**, and the point's line in a report is like this:

    point=2 run=none voltage=230.000 current=0.250 phase=0.000 error=none uncertainty=none limit=1.5000 verdict=unsure

## Make one run by hand

You can also set the load yourself, and measure the row once. Start a fresh server with `--speed 0 --seed 1`, and run this in bash. Its `CURRENT 20` is refused, because B is rated for 10 amps.

    exec 3<>/dev/tcp/127.0.0.1/5025
    printf '%s\n' 'CONNECT A 1000 60 1' 'CONNECT B 3200 10 0.5' 'CURRENT 20' 'CURRENT 5' \
      'VOLTAGE 230' 'PHASE 60' 'OUTPUT ON' RUN 'SKIP 30' 'RESULT 1' >&3
    head -n 12 <&3 | grep -vx OK

That prints the following, with each plain `OK` left out.

    ERR overcurrent the current would be above a meter's rating
    OK run=1 remaining=26.437
    OK voltage=230.000 current=5.000 phase=60.000 lines=2
    serial=A flashes=3 counts=2990 error=0.3344 uncertainty=0.0337 limit=1.0000 verdict=pass
    serial=B flashes=12 counts=3742 error=0.2138 uncertainty=0.0269 limit=0.5000 verdict=pass

## Commands

A command is one line. Its reply is `OK` with any `name=value` fields, or `ERR`, one of the words under [Refusals](#refusals) and an explanation. A reply that ends in `lines=N` is followed by N lines. A refused command changes nothing, and an unknown one also closes the connection.

**A command needs its newline.** If you close your sending side partway through a line, that line doesn't run, since it may have been cut short. Unless it's blank, it gets `ERR incomplete` after the earlier replies, and then the connection closes.

You can send many commands in one batch, with two cautions:
- **A batch goes on after a refusal.** If a `POINT` is refused, a `TEST` later in the batch runs without it, and a meter that's bad at that point can pass. So check that every reply is `OK` before you send `TEST`, as the example above does.
- **A command is sure to have run only once you've read its reply.** If you close the socket sooner, a long batch may run only in part, so read every reply before closing. Closing only the sending side is safe.

| Command | What it does |
|-|-|
| `CONNECT serial constant rating limit` | Adds a meter, with its flashes per kWh (1 to 100000), its highest current in amps (up to 1000) and its error limit in percent (0.01 to 10). The output has to be off. |
| `DISCONNECT serial` | Removes a meter. The output has to be off. |
| `METERS` | Lists the row, with every flash that each meter has given. |
| `VOLTAGE volts`, `CURRENT amps` | Sets one, from 0 to 1000. It's refused during a run. |
| `PHASE degrees` | Sets how far the current lags, from -360 to 360. It's refused during a run. |
| `OUTPUT ON`, `OUTPUT OFF` | Switches the source. Turning it off aborts a run or a test. |
| `RUN [uncertainty]` | Measures the whole row, and replies with the run's number and its length in seconds. It runs long enough for that uncertainty in percent (0.0002 to 10), or else for a tenth of each meter's limit. |
| `STATUS` | Shows the output (`off`, `settling` or `steady`), the load, the watts, the reference's count, and the run with its remaining seconds, or `run=none`. During a test, it ends with `test=N point=K`. |
| `RESULT number` | Gives a finished run's result. A test's run has its point's limits. The last 1,000 runs are kept, counting aborted ones. |
| `ABORT` | Ends the run in progress, if any, with no result, and its test with no report. |
| `SKIP seconds` | Moves the bench's clock forward, by up to 1000000000. |
| `RESET` | Aborts, turns the output off, zeroes the load and empties the row and the plan. Results and reports are kept. |
| `POINT volts amps degrees [factor]` | Adds a point to the plan, which holds 32. Its load needs some power, and has to be within the row's ratings. The factor is 0.5 to 5, and 1 by default. |
| `PLAN`, `PLAN CLEAR` | Lists the points, or removes them all. |
| `TEST` | Turns the output on, takes the row through the plan, and replies at once with the test's number. |
| `NEXT [point]` | Aborts a test's run, and moves the test on from its present point. If it names any other point, it gets `ERR wrong_point`. Outside a test, it gets `ERR not_testing`. |
| `REPORT number [serial]` | Gives each meter's verdict in a finished test, or one meter's reading at each point. The reports of the last 10 tests to finish are kept, however many are aborted. One that `NEXT` ended has finished. An aborted test gets `ERR aborted` while it's among the last 10 to end, and then `ERR no_test`. |

### Numbers

Volts, amps, degrees, seconds, factors and percentages are decimals. A decimal may have a sign, a decimal point and an exponent of up to three digits, so `+5`, `-.5`, `1e3` and `2.300000E+02` are all accepted. A percentage has up to four decimal places, and the others have up to three. Extra zeros, as in `120.0000`, do no harm. A finer number, as in `VOLTAGE 1e-4`, gets `ERR value`, and is never rounded.

A meter's constant and the number of a run, a test or a point are whole numbers, which are written as digits alone. `01000` is accepted, but `1e3`, `+1000` and `1000.0` get `ERR value`, and so does a number above 9223372036854775807.

### Refusals

These are all of the words that can follow `ERR`. After any of the last four, the server closes the connection.

| Word | What it means |
|-|-|
| `arguments` | The command has too many arguments, or too few. |
| `value` | An argument is malformed or out of range. |
| `live` | The row can't be changed while the output is on. |
| `duplicate` | A meter with that serial is already connected. |
| `row_full` | The row already has 256 meters. |
| `row_empty` | No meter is connected. |
| `no_meter` | That meter isn't connected or, after `REPORT`, wasn't in that test. |
| `overcurrent` | The current, or a point's current, would be above a meter's rating. |
| `no_power` | The load has no active power or, after `RUN`, the output is off. |
| `busy` | A run or a test is in progress. |
| `no_memory` | The server has no room for the results of another run or test. |
| `plan_full` | The plan already has 32 points. |
| `plan_empty` | The plan has no points. |
| `not_testing` | `NEXT` found no test in progress. |
| `wrong_point` | The test isn't at the point that `NEXT` named. |
| `running` | That run or test hasn't finished. |
| `aborted` | That run or test was aborted. |
| `no_run` | There is no such run, or it's too old. |
| `no_test` | There is no such test, or it's too old. |
| `unknown` | There is no such command. |
| `too_long` | The line has more than 1,024 bytes. |
| `incomplete` | The last line had no newline, so it didn't run. |
| `crowded` | The server has no room for another connection. |

## What's proved, and what's tested

The three rules of SPEC.md are proved of the bench, for any order of commands. Parsing a command and wording its reply are only tested.

1. **A flash that comes while the source is settling never counts toward a result.**
2. **A meter passes only when its error plus the uncertainty is inside its limit.**
3. **The current is never above a connected meter's rating.** A command that would set it higher is refused.

### What else is proved

**The source and the row**
- Between runs, any load within the ratings is accepted. With the output off, so is any new meter that can take the current, until the row has 256.
- The source settles for 2 seconds after it's turned on or changed, and while it stays on, only time shortens that.
- A refused command changes nothing. The row, the plan, the load and the output change only by their own commands or `RESET`, except that a test also sets the load and the output. A connected meter keeps its nameplate and its hidden errors.
- Outside a test, `ABORT` ends just the run. `RESET` aborts any run or test, turns the output off, zeroes the load and empties the row and the plan.

**Runs,** including a test's runs, which use their point's limits
- A result counts only flashes that its meter really gives, and none that comes before the run starts.
- A meter passes exactly when its error's size plus the uncertainty is less than its limit. It fails exactly when that size minus the uncertainty reaches the limit.
- A meter's hidden error, at the load that the result names, is within the uncertainty of the reported one. So a meter that's bad at that load never passes, and one that's good there never fails.
- Between runs, `RUN` is accepted whenever there's a meter, the output is on, the voltage and current are above zero, and the phase isn't a right angle. A run is long enough to give every meter the uncertainty that was asked for, or better.
- The output stays on, at one load, for as long as a run lasts. Only time finishes a run, and every flash that it counts has come by then. A run that you start with `RUN` finishes exactly when its length is up.
- The last 1,000 runs are kept. Each one's result stays under its number, unchanged, and a run that's aborted or unfinished has none.

**Tests**
- Between runs, `TEST` is accepted whenever there's a meter and a point, and no point is above a rating. None of its runs is then refused. However a test ends, the output is off and the load is zero.
- A point is repeated only while some meter has had nothing but `unsure` there, and at most twice.
- A finished test's report has every point of its plan and every meter of its row, and only `NEXT` can leave a point without readings.
- A meter passes a test only if it passed every point, against that point's limit. One that's bad at any point never passes, and one that's good at them all never fails.
- Each reading in a report is that meter's reading in the finished run that it names. None comes from a run that was cut short.
- A test gives the same report, and leaves the same bench, whether its time passes in one step or in many.
- `NEXT` is accepted exactly when a test is in progress, and is at the point that `NEXT` names, if it names one. It aborts the run, and starts the next point's first run or finishes the test. Each meter's reading for each point so far goes into the report unchanged, and `NEXT` adds none.
- A finished test's report stays under its number, unchanged, until ten later tests have finished. A test that's aborted or unfinished has none.

**Connections**
- A connection runs only commands that it parsed from whole lines, so a line without its newline never runs.

### What's only tested

Apart from that last rule, the proofs cover what a command does once it reaches the bench. They don't cover how it gets there, which includes parsing and the check on memory, or what goes into its reply. They also trust the formulas for the amount of power and for hidden errors, and Stet's reader of lines. These are only tested:
- **The numbers that you read,** including a report's `failed` and `unsure` lists. The text of results and reports is held to the rules above, on generated meters, loads, plans, seeds and times of `NEXT`, and to the flashes that a watcher of `METERS` sees.
- **A test's timing, and that no repeat is skipped.** Each of its runs starts as the one before ends, and takes its full time. Unless someone sends `NEXT`, a point gets all three runs if a meter stays `unsure` there.
- **Commands and the clock.** Parsing has examples at the ends of each range. Generated commands and pauses are compared with a plain model of the bench, which covers what each command asks of the bench, its refusals, `STATUS` and `METERS`.
- **The formulas** for power and hidden errors, and that a seed decides its meters.
- **The server.** Its options, racing callers, its time limits, long lines, `ERR incomplete` and `ERR crowded` are tested on a simulated network, and a crowd and a shortage of memory on the built program. That includes whether a test that starts has the memory to end.

That no number overflows or leaves its range is checked at run time, and tested with a full row, and a full plan, at the smallest and largest loads. The proofs say nothing of a command that fails such a check.

## The code

These modules are in src/, in the order that a command reaches them.
- main reads the options and starts the server. talk reads a caller's lines, and protocol parses them.
- state holds the one bench, and brings it up to the time that clock gives. commands carries out a command and words its reply, and refusal has every refusal's word and explanation.
- bench has the plan and runs tests. sequence says how far a test has got, test_report is what it found, and test_history keeps the reports. time_steps is only a proof.
- rig has the rules for the source, the row and each run. timing, run and reading do the measuring, and run_history keeps the results.
- source, meter, flaws and reference simulate the hardware.
- load, nameplate, point, outcome and units are the small types that the others share.

A module's tests are beside it. src/commands.tests has examples of every command, src/state.tests has the plain model, and src/main.tests runs the server on a simulated network. src/technician.tests counts flashes by eye, and src/auditor.tests holds results and reports to the rules. Those two share src/helpers.tests with the examples. In test/, the scripts extremes, crowded and low_memory try the built program, which built_server starts for them.
