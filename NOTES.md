# Notes

## Rules that must always hold
1. A flash that comes while the source is settling never counts toward my result.
2. My meter passes only when its error plus the uncertainty is inside its limit.
3. The current is never above the rating of any meter that's connected.
4. My meter's true error is within the reported uncertainty of the reported error, so a bad meter never passes and a good one never fails.
5. A run is long enough to give every meter the uncertainty that I asked for.
6. A result comes from one steady load that ran for its whole time. Nothing from a run that was cut short, by `NEXT` or otherwise, appears in a result or a report.
7. My meter passes a test only if it passed every point of the plan, against that point's limit.
8. A test gives the same report whether its time passes in one step or in many.
9. Every rule that holds for my own runs holds for a test's runs.
10. A test that starts is able to end.
11. My finished report is kept, unchanged, until ten later tests have finished.
12. `NEXT` never changes a reading that my meter has already passed or failed.
13. A `NEXT` that names a point never leaves any other point.
14. A line without its newline never runs.

## Other rules
- A meter whose rating is below the set current can't be connected, even with the output off.
- Meters and the reference count energy in either direction.
- Power is rounded to the nearest microwatt, but a load that has any gives at least one.
- While it settles, the source gives half its power. `METERS` and `STATUS` show those flashes and counts.
- Repeating a setting doesn't make the source settle again. Nor does a test's point whose load the source is already giving, though after `NEXT` it waits for any settling that's left.
- A run is never refused for its length, though one at a tiny load can take years of bench time.
- Commands, `ON`, `OFF` and `CLEAR` may be in any case, and any other word after `OUTPUT` or `PLAN` gets `ERR value`. A serial is 1 to 64 ASCII letters, digits, `-` and `_`, and its case matters.
- The plan can be changed during a run that isn't a test's. It doesn't stop a weak meter from being connected, though `TEST` is then refused.
- No result or report is dropped early to make room. `RUN` and `TEST` get `no_memory` ahead of their other refusals, except during a test, when they get `busy`. `TEST` needs room for three runs at every point, so `NEXT` never gets `no_memory`.
- A blank line gets no reply.
- A line's 1,024 bytes don't count its newline or a final carriage return. The limit holds even for a line that's blank or has no newline.
- A caller is disconnected once it has been silent for a day, or for a minute partway through a line. So is one whose unread replies have backed up for a minute, and the rest of its commands don't run.
- When there's no room, a new caller can take the place of one that has yet to send its first line, or has spent over a minute on one. An idle caller that has sent a line keeps its place.
