# Reviews

The owner has since answered questions 1 to 8 below. README.md and NOTES.md say what holds today.

## 2027-01-08, at 23f3bc0 (after `NEXT` was added)

**No bug found.**

### What I tried, on the built program
- README.md's two examples and the ticket's five cases.
- 1,800 random tests of up to 48 meters and 12 points, with about 2,700 `NEXT`s. Those came in each of a point's three runs, while settling, and in a run's first and last millisecond. A separate script worked out the errors, limits, verdicts, repeats and reports from README.md's rules, and all agreed.
- Loads from a microwatt to a megawatt, the ends of the nameplate's ranges, and 20,000 of the longest `SKIP`.
- Odd numbers (signs, exponents, commas, other scripts' digits), CR LF, bad UTF-8, lines of 1,024 and 1,025 bytes, half a line, and an HTTP request.
- 16 callers racing through 80,000 commands with the clock running. No result or report changed once it had been seen. A batch of 3,000 of the largest tests took 21 s, and another caller was answered in 8 ms meanwhile.
- 192 MB with full results and reports, a test in progress, and 767 callers that didn't read their replies. Nobody was dropped. With one caller and 16 to 96 MB, every test that started got its report.
- A restart during a test.

### For the owner to decide
None of these breaks a written rule, but each could hurt a user. All use `--seed 7 --speed 0`.

1. **A late or repeated `NEXT` costs every meter its pass.** Send `CONNECT B 1000 60 1`, `CONNECT F 1000 60 1`, `POINT 230 5 0`, `POINT 230 5 60` and `TEST`. After `SKIP 66.318`, `NEXT` leaves point 1, and B goes on to pass. After `SKIP 66.319`, point 1 has just ended, so `NEXT` skips point 2 and B ends `unsure`. Both reply `OK`. B also ends `unsure` if two callers each send `NEXT` after `SKIP 20`. Should `NEXT` be able to name the point that it means to leave?
2. **`NEXT` can't save the row from a meter that's slow in a point's first run.** Send `CONNECT B 1000 60 1`, `CONNECT S 1 60 1`, `POINT 230 5 0`, `TEST`, `SKIP 4920` and `NEXT`. After those 82 minutes B is `unsure`, with no reading, though alone it passes in 15 seconds. This is the open question in NOTES.md. Is that what you want?
3. **A restart loses every report, and uses their numbers again.** The next `TEST` gets `test=1`, so a script that reconnects and asks for its `REPORT 1` can get somebody else's. Should a script be able to tell that the server has restarted?
4. **A long batch is only partly run if its caller hangs up without reading.** I sent 256 `CONNECT`s with serials of 64 characters, a `POINT` and `TEST` (21 KB), and closed the socket. Only 98 meters were connected, and no test started. It all ran when I read the replies, or used serials of 8 characters (7 KB). Should README.md warn of that?
5. **With less than the 192 MB that README.md asks for, one caller can spoil things for another.** With `STET_MEMORY=64M`, seven tests of 256 meters at 32 points left the next such `TEST` refused with `no_memory`. With 255 callers that didn't read their replies, another caller was disconnected, with no reply, at a `SKIP`. Its test survived. README.md warns of both. Should the server refuse to start with so little?

### What's called proved
I made three slips in scratch copies. All 152 claims were still proved, though the tests caught each one. So these are only tested:
- **A test's timing.** The slip took 2 seconds off the wait for each run that follows a finished one.
- **That a point gets all its repeats.** The slip left each point before its third run, without `NEXT`. The choice of whether to repeat is proved, but not that the bench follows it.
- **The `failed=` and `unsure=` lists.** The slip numbered their points from 0.

## 2027-01-08, at 1aa6003 (a second look, with the same code)

**No bug found.**

### What I tried, on the built program
The review above was mostly about tests and `NEXT`, so I looked at the rest.
- **Working the bench by hand.** I sent 240,000 random commands, with currents at and just above the weakest rating, and skips to the last millisecond of a run or of settling. A separate script checked each refusal, `STATUS`, `METERS` and 10,700 readings. A meter's readings at one load always agreed within their uncertainties, even after it was reconnected.
- **The clock.** It kept time at speeds of 1, 7 and 1,000 under a stream of refused commands. In 160 tests of 48 meters and 12 points, at speeds up to 1,000,000, the results and reports were just those of one `SKIP`. In half of them I kept freezing the server.
- **Slow callers, in real time.** Callers kept their connections when they were silent for two minutes, typed a byte every 6 seconds, or read 12 MB of replies at 5 KB a second. One that read 1 KB a second was disconnected, as NOTES.md allows.
- **Batches.** A caller that closed only its sending side got all 128,759 lines of its replies. A typo or a long line in a batch lost no earlier reply. A flood of commands or blank lines held up another caller for 2 ms at most.
- **Odd input.** I tried numbers at the ends of 64 bits, 900 zeros, a byte order mark, first lines that resemble HTTP, and bad options.
- **Long use at 192 MB.** I sent 59 million commands on one connection, made 137,000 connections that each ran a full row, and changed the row's size 4,200 times. Nothing was refused, and memory peaked at 90 MB.
- **New work in a crowd at 192 MB.** With full results and reports, 767 callers left different mixes of large replies unread. `TEST` and `RUN` were still accepted, and memory peaked at 169 MB.

### For the owner to decide
These follow on from the five above, which are still open. None breaks a written rule. All use `--seed 7 --speed 0`.

6. **Aborted tests push out a finished report.** Send `CONNECT B 1000 60 1`, `POINT 230 5 0`, `TEST` and `SKIP 1000`. Then have any caller send `TEST` and `ABORT` ten times, as a script that's being debugged might. `REPORT 1` now gets `ERR no_test`, though it was the only report. README.md says that aborted tests count. Should they, when a report can take four hours to make?
7. **A refused `POINT` in a batch can leave a bad meter with a pass.** In one batch, as in README.md's examples, send `CONNECT F 1000 60 1`, `POINT 230 5 0`, `POINT 230 5 60 1,0`, `TEST`, `SKIP 1000` and `REPORT 1`. The second point gets `ERR value` for its comma, and the test goes on without it. F gets `verdict=pass`, though it fails at that point. The only signs are that `ERR` and `points=1`. Should README.md tell scripts to check their replies before `TEST`?
8. **A script's last line is dropped if it has no newline.** Send `CONNECT B 1000 60 1\nPOINT 230 5 0\nTEST`, and close the sending side, as `nc -N` does with such a file. There are two replies and no error, and no test starts. That keeps a line that was cut short from running, but neither README.md nor NOTES.md mentions it. Should it get an `ERR`?
