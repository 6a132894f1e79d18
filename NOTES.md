# Notes

## Open questions
- Is a meter exactly on its limit "inside" it? We say no: the size of its error plus the uncertainty has to be less than the limit.
- Should a meter that doesn't pass always be called a failure? We say `fail` only if it's surely outside its limit, and otherwise `unsure`, which a longer run may settle.
- Should each caller get a bench of their own? We give all callers the same one, like a real instrument, so a script can reconnect during a long run. There's no sign-in, so any caller can spoil another's test.
- Who should keep a place on a full server? We favor callers that have sent a line, so idle ones can shut out all others for a day, while a script that connects early and says nothing can be dropped. We could drop the idle ones, or nobody.
- Should old results make way for new ones when memory is short? We keep them and refuse new runs, so that no result is lost early, but then only a restart makes room.

## Rules that must always hold
1. A flash that comes while the source is settling never counts toward my result.
2. My meter passes only when its error plus the uncertainty is inside its limit.
3. The current is never above the rating of any meter that's connected.
4. My meter's true error is within the reported uncertainty of the reported error, so a bad meter never passes and a good one never fails.
5. A run is long enough to give every meter the uncertainty that I asked for.
6. A result comes from one steady load that ran for its whole time.

## Other rules
- A meter whose rating is below the set current can't be connected, even with the output off.
- Meters and the reference count energy in either direction, so any phase can be tested but a right angle, which has no active power.
- Power is rounded to the nearest microwatt, but a load that has any gives at least one.
- While it settles, the source gives half its power. `METERS` and `STATUS` show those flashes and counts.
- Repeating a setting doesn't make the source settle again.
- A run is never refused for its length, though one at a tiny load can take years of bench time.
- Commands, `ON` and `OFF` may be in any case. A serial is 1 to 64 ASCII letters, digits, `-` and `_`, and its case matters.
- Percentages have up to four decimal places, and volts, amps, degrees and seconds up to three. A finer number is refused, and not rounded.
- The row holds 256 meters, and the last 1,000 runs are kept, counting aborted ones.
- A blank line gets no reply. A line of over 1,024 bytes gets `ERR too_long`, a caller that there's no room for gets `ERR crowded`, and both are disconnected. So is a caller that's silent for a day, or for a minute partway through a line.
- A caller whose unread replies have backed up for a minute is disconnected, and the rest of its commands don't run.
- When there's no room, a caller that has yet to send its first line, or has spent over a minute on one, can lose its place to a new one.
