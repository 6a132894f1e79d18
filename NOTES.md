# Notes

## Open questions
- Is a meter exactly on its limit "inside" it? We say no: the size of its error plus the uncertainty has to be less than the limit.
- Should a meter that doesn't pass always be called a failure? We say `fail` only if it's surely outside its limit, and otherwise `unsure`, which a longer run may settle.
- Should each caller get a bench of their own? We give all callers the same one, like a real instrument, so a script can reconnect during a long run. There's no sign-in, so any caller can spoil another's test.

## Rules that must always hold
1. A flash that comes while the source is settling never counts toward my result.
2. My meter passes only when its error plus the uncertainty is inside its limit.
3. The current is never above the rating of any meter that's connected.
4. My meter's true error is within the reported uncertainty of the reported error, so a bad meter never passes and a good one never fails.
5. A run is long enough to give every meter the uncertainty that I asked for.
6. A result comes from one steady load that ran for its whole time.
