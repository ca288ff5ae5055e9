# Reviews

## 2027-01-09, at 7d053e1
**No bug was found.**

### What was tried
On the built server:
- About 8,000 random requests of every command, compared line by line with a separately written model, while work ran overdue and the server was killed and restarted.
- Odd places, times, `skip`s, tokens and site files, and datagrams from a stranger.
- 25 kills and shutdowns while 16 callers opened and extended work. No confirmed end was lost.
- 1,500 races of an EXTEND with a job that clashes, and 3,000 with a SHOW at the moment that the work ran over. Both were never cleared, and overdue work was never on time again.
- Register files that were removed, cut short, corrupted, replaced while in use, reached through a link, or in use by another server.
- Writes that fail at a limit on file size, 60,000 closed permits, and full memory. With memory full, both a job and an outage could still be extended. That's harmless, though README.md said that the job's extension would get `not-saved`.

On the simulated disk and clock: an EXTEND of work that's running over, with syncs of up to 70 s, a full disk and disk errors.

### For the owner to decide
Each of these was seen, on the example site unless it says otherwise. "The weld" is on main at 20,20, and "the pipe" is on cellar at 25,20.

1. **Whether late work can be extended depends on what others have asked.** Open the weld as W-1, and let its end pass. After any CHECK, even of lifting at the far end of the platform, an EXTEND by an hour gets `ERROR q overdue`. The ticket has no such error, and on a busy platform nearly every late extension will get it. After a restart, the same EXTEND is recorded, and a later pipe goes from `CONFLICTS` to `CLEAR`. This is the open question in NOTES.md.
2. **A register that's cut short after a crash is used as it is.** Open a job and then the weld, kill the server, and cut `state.1` just before the weld's entry, as a bad copy might. The server starts, and clears the pipe. The log mentions a cut inside an entry, but not one between entries. After a clean stop, a cut is refused with exit code 4. No crash alone lost anything.
3. **A data folder that's swapped while in use isn't noticed at once.** Rename it, put a copy in its place, and open the weld straight away. It's `RECORDED`, but is `unknown-id` after a restart. Two seconds after the swap, changes get `not-saved`.
4. **A wall may run off its deck.** With main's wall mistyped to start at y = -50 instead of 0, the server starts. Welding at 59,1 and a pipe opening at 61,1 are then `CLEAR`, though the deck's edge is 1 m from both. With the right wall, they conflict.
5. **A refused EXTEND can take effect later.** ann's EXTEND of W-2 gets `unknown-id`, bo opens W-2, and a copy of her request adds a year to his permit. That can't be taken back, and the record doesn't say who extended it.
6. **So can a CLOSE that got `not-saved`.** On a full disk, a CLOSE of an unused id gets that error, and isn't remembered. Once there's room and work has been opened under that id, a copy closes it.
7. **An EXTEND can be `CLEAR` while its permit is in conflict.** With the pipe open from 13:00, ann extends the weld to 13:00 just as bo extends it to 14:00. She gets `CLEAR`, and only he hears of the clash.

README.md already gives these limits, and earlier tickets accepted them. Each can still hide a conflict:
- Restarting at 12:30 with the clock at 11:30 puts overdue welding back on time, and clears the pipe.
- An OUT of `FP-A,FP-B,FP-D` is refused for the last unit, so none is counted, and the weld is cleared.
- Without `equipment` in the site file, a rule that misspells FP-A doesn't notice when it's out.
- With ten clashes, closing the first between two pages leaves the tenth on neither.
