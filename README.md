# Meter Calibration Bench

A simulated bench for a lab's scripts to practice on. It drives a row of made-up electricity meters at the load that you set, counts each one's flashes against a finer reference, and reports its error, the counting uncertainty and a verdict.

    stet build
    tmp/main --listen 127.0.0.1:5025 --speed 0 --seed 1

- `--speed N` runs the bench's clock at N times real time (1 by default). At 0, only `SKIP` moves it.
- `--seed N` decides the hidden errors (random by default). With the same seed, the same nameplate always makes the same meter.

Then, in bash:

    exec 3<>/dev/tcp/127.0.0.1/5025
    printf '%s\n' 'CONNECT A 1000 60 1' 'CONNECT B 3200 10 0.5' 'CURRENT 20' 'CURRENT 5' \
      'VOLTAGE 230' 'PHASE 60' 'OUTPUT ON' RUN 'SKIP 30' 'RESULT 1' >&3
    head -n 12 <&3 | grep -vx OK

prints

    ERR overcurrent the current would be above a meter's rating
    OK run=1 remaining=26.437
    OK voltage=230.000 current=5.000 phase=60.000 lines=2
    serial=A flashes=3 counts=2990 error=0.3344 uncertainty=0.0337 limit=1.0000 verdict=pass
    serial=B flashes=12 counts=3742 error=0.2138 uncertainty=0.0269 limit=0.5000 verdict=pass

All callers share one bench, with no sign-in. A run carries on if its caller disconnects. Nothing is saved when the server stops.

Give the server 128 MB, since its results can take 45 MB and its callers half of the whole. With less, a crowd may get callers disconnected, and once results fill the memory, `RUN` gets `ERR no_memory` until a restart.

## Commands

A command is one line. Its reply is `OK` with any `name=value` fields, or `ERR`, a word from [src/refusal.stet](src/refusal.stet) and an explanation. A reply that ends in `lines=N` is followed by N lines. A refused command changes nothing, and an unknown one also closes the connection.

| Command | What it does |
|-|-|
| `CONNECT serial constant rating limit` | Adds a meter, with its flashes per kWh (1 to 100000), its highest current in amps (up to 1000) and its error limit in percent (0.01 to 10). The output has to be off. |
| `DISCONNECT serial` | Removes a meter. The output has to be off. |
| `METERS` | Lists the row, with every flash that each meter has given. |
| `VOLTAGE volts`, `CURRENT amps` | Sets one, from 0 to 1000. It's refused during a run. |
| `PHASE degrees` | Sets how far the current lags, from -360 to 360. It's refused during a run. |
| `OUTPUT ON`, `OUTPUT OFF` | Switches the source. Turning it off aborts a run. |
| `RUN [uncertainty]` | Tests the whole row, and replies with the run's number and its length in seconds. It runs long enough for that uncertainty in percent (0.0002 to 10), or else for a tenth of each meter's limit. |
| `STATUS` | Shows the output (`off`, `settling` or `steady`), the load, the watts, the reference's count, and the run with its remaining seconds, or `run=none`. |
| `RESULT number` | Reports a finished run. |
| `ABORT` | Ends the run in progress, if any, with no result. |
| `SKIP seconds` | Moves the bench's clock forward, by up to 1000000000. |
| `RESET` | Aborts, turns the output off, zeroes the load and empties the row. Results are kept. |

## How it measures

The source settles for 2 seconds after it's turned on or changed, and a run waits for that. The reference gives 1,000,000 counts per kWh. For each meter, the bench counts those from its first steady flash of the run to its last, and `flashes` leaves out that first one.

- The **error** is `(flashes / constant) / (counts / 1000000) - 1`, in percent. It's positive if the meter reads high.
- The **uncertainty** is what one count more or less would do to the error, plus its rounding.
- The **verdict** is `pass` if the error's size plus the uncertainty is less than the limit, `fail` if its size minus the uncertainty reaches the limit, and otherwise `unsure`. A finer run usually settles that.

A meter's hidden error varies with the current, the phase and the voltage, and is at most twice its limit. Most meters are good.

## What's proved, and what's tested

These are proved of the bench, for any order of commands:
- The source settles for 2 seconds after it's turned on or changed, and while it stays on, only time shortens that. A result counts only flashes that its meter really gives, and none that comes while the source is settling or before the run starts.
- A meter passes exactly when its error plus the uncertainty is inside its limit, and fails exactly when its error minus the uncertainty reaches it.
- The current is never above a connected meter's rating. Between runs, any load within the ratings is accepted. With the output off, so is any new meter that can take the current, until the row has 256.
- A meter's hidden error, at the load that the result names, is within the uncertainty of the reported one. So a meter that's bad at that load never passes, and one that's good there never fails.
- Between runs, the bench starts one whenever it has a meter, the output is on, the voltage and current are above zero, and the phase isn't a right angle. The run is long enough to give every meter a reading with the uncertainty that was asked for, or better.
- The output stays on, at one load, for as long as a run lasts. Only time finishes a run, exactly when its length is up, and every flash that it counts has come by then.
- The last 1,000 runs are kept. The bench has each one's report under its number, unchanged, and a run that's aborted or unfinished has none.
- A refused command changes nothing. Only its own command or `RESET` changes a setting, the output or the row, and a connected meter keeps its nameplate and its flaws. An abort ends just the run, and a reset clears the run, the row, the output and the whole load.

The proofs start at a command that has been parsed and has passed the check on memory. They cover what it does to the bench, but not what goes into its reply, or that nothing but the bench refuses it. They take the size of a load's power and a meter's hidden error to be whatever the formulas for those give. So these are only tested:
- **The numbers that you read.** The text of results is held to the rules above, on generated meters, loads and seeds, and to the flashes that a watcher of `METERS` sees.
- **Commands and the clock.** Parsing has examples at the ends of each range. Generated commands and pauses are compared with a plain model of the bench, which covers what each command asks of the bench, its refusals, `STATUS` and `METERS`.
- **The formulas** for power and hidden errors, and that a seed decides its meters.
- **The server.** Its options, racing callers, its time limits, long lines and `ERR crowded` are tested on a simulated network, and a crowd and a shortage of memory on the built program.

That no number overflows or leaves its range is checked at run time, and tested with a full row at the smallest and largest loads. The proofs say nothing of a command that fails such a check.

## The code

In src/, a line goes through talk, protocol, state and commands to rig, which has the rules. Below that, source, meter, flaws and reference simulate the hardware, and timing, run and reading do the measuring.
