# Reviews

## 2027-01-09, at 7d053e1
**No bug was found.**

### What was tried
On the built server:
- About 8,000 random requests of every command, compared line by line with a separately written model, while work ran overdue and the server was killed and restarted.
- Odd places, times, `skip`s, tokens and site files, and datagrams from a stranger.
- 25 kills and shutdowns while 16 callers opened and extended work. No confirmed end was lost.
- 1,500 races of an EXTEND with a job that clashes, and 3,000 with a SHOW at the moment that the work ran over. Both were never cleared, and overdue work was never on time again.
- Register files that were removed, cut short, corrupted, replaced while in use, reached through a link, or in use by another server.
- Writes that fail at a limit on file size, 60,000 closed permits, and full memory. With memory full, both a job and an outage could still be extended. That's harmless, though README.md said that the job's extension would get `not-saved`.

On the simulated disk and clock: an EXTEND of work that's running over, with syncs of up to 70 s, a full disk and disk errors.

### For the owner to decide
Each of these was seen, on the example site unless it says otherwise. "The weld" is on main at 20,20, and "the pipe" is on cellar at 25,20.

1. **Whether late work can be extended depends on what others have asked.** Open the weld as W-1, and let its end pass. After any CHECK, even of lifting at the far end of the platform, an EXTEND by an hour gets `ERROR q overdue`. The ticket has no such error, and on a busy platform nearly every late extension will get it. After a restart, the same EXTEND is recorded, and a later pipe goes from `CONFLICTS` to `CLEAR`. This is the open question in NOTES.md.
2. **A register that's cut short after a crash is used as it is.** Open a job and then the weld, kill the server, and cut `state.1` just before the weld's entry, as a bad copy might. The server starts, and clears the pipe. The log mentions a cut inside an entry, but not one between entries. After a clean stop, a cut is refused with exit code 4. No crash alone lost anything.
3. **A data folder that's swapped while in use isn't noticed at once.** Rename it, put a copy in its place, and open the weld straight away. It's `RECORDED`, but is `unknown-id` after a restart. Two seconds after the swap, changes get `not-saved`.
4. **A wall may run off its deck.** With main's wall mistyped to start at y = -50 instead of 0, the server starts. Welding at 59,1 and a pipe opening at 61,1 are then `CLEAR`, though the deck's edge is 1 m from both. With the right wall, they conflict.
5. **A refused EXTEND can take effect later.** ann's EXTEND of W-2 gets `unknown-id`, bo opens W-2, and a copy of her request adds a year to his permit. That can't be taken back, and the record doesn't say who extended it.
6. **So can a CLOSE that got `not-saved`.** On a full disk, a CLOSE of an unused id gets that error, and isn't remembered. Once there's room and work has been opened under that id, a copy closes it.
7. **An EXTEND can be `CLEAR` while its permit is in conflict.** With the pipe open from 13:00, ann extends the weld to 13:00 just as bo extends it to 14:00. She gets `CLEAR`, and only he hears of the clash.

README.md already gives these limits, and earlier tickets accepted them. Each can still hide a conflict:
- Restarting at 12:30 with the clock at 11:30 puts overdue welding back on time, and clears the pipe.
- An OUT of `FP-A,FP-B,FP-D` is refused for the last unit, so none is counted, and the weld is cleared.
- Without `equipment` in the site file, a rule that misspells FP-A doesn't notice when it's out.
- With ten clashes, closing the first between two pages leaves the tenth on neither.

## 2027-01-09, at e553740
This looked where the review above didn't. **One small bug was found, in a closed permit's history.** It doesn't affect advice.

### The bug
**After the clock is set back by under a minute, HISTORY has a closing time that the clock didn't read.**
- **Input:** At 12:00:00, open the weld as W-1. Set the clock back to 11:59:10, and send `CLOSE id=W-1` and then `SHOW id=W-1`.
- **The right answer** has `closed=2030-05-01T11:59:10Z`. NOTES.md says that HISTORY has what the server's clock read, even while it's behind.
- **The program gave** `closed=2030-05-01T12:00:00Z`. A step back of 59 s is hidden too, but one of 61 s is recorded as NOTES.md says.

### What was tried
All of it was on the built server. A tracer set the clock that it read, and slowed or failed its disk calls.
- 250 random sites, with overlapping decks, slanted walls and equipment rules that share units. About 13,500 pieces of advice, and each site's board counts, matched a separately written model while work ran overdue.
- A clock that stepped back by a second to two hours, to 1970 and ahead to 2200, and recovering from one that ran fast.
- Registers made by four earlier versions of the program, and going back to each after an EXTEND.
- 30 kills while the journal was being rewritten, among 100,000 extensions, and kills at each write of a first start. No confirmed end was lost, and the server always started again. A journal that was removed, emptied or zeroed after a rewrite was refused.
- An EXTEND queued behind other writes as its work ran over, with syncs of 3 to 40 s, and 232 more that raced with SHOWs and boards on 1,500 costly permits. Overdue work was never on time again, and a sound clock was never behind.
- Writes and syncs that fail, a start on a disk that takes no writes, and a restart with memory full.
- Large sites, with up to 4,800 walls, 500 equipment rules or 4,000 units. With 2,000 jobs open, an OPEN took at most 0.03 s, and a LIST 3.3 s.
- The longest names in every field, 2,000 odd ids paged in order, odd folder and supervisor names, IPv6, a second server on the same port, and site files edited under open work.

A real disk that's full, and a real power failure, are still untried.

### For the owner to decide
Each of these was seen, and the numbers go on from the list above.

8. **A grating above a wall isn't a way past it.** Give the cellar a wall from 21,0 to 21,60, which runs under main's grating. Welding on the cellar at 20,21 and a pipe opening at 22,21 are `CLEAR`, though they're 2 m apart with grating over both. Move the pipe opening up onto that grating, and they conflict. The rule counts only gratings underfoot, as its ticket asked, but gas can rise.
9. **One byte that isn't UTF-8 gets silence, even with a good token and tag.** An OUT of FP-A with the id `Å-1` gets `bad-value id` in UTF-8, but in Latin-1 gets no reply and no line in the log. README.md says to send it again, which never helps. With FP-B out too, the weld is cleared meanwhile.
10. **An EXTEND that was sent in time can still end as `overdue`.** Extend the weld just before its end, with a sync that fails, and it gets `unsure`. Once the end has passed and anyone has sent a LIST, sending it again gets `ERROR q overdue`. This belongs with 1.
11. **A refused CLOSE takes memory for good,** which README.md's limits don't mention. One supervisor sending a mistyped CLOSE under new tags filled a 48 MB server with a million of them in 36 s. New jobs then got `not-saved` until a restart, though an outage was still taken.
12. **TOKENS with a space in place of a comma starts a server that answers nobody,** and the log doesn't say why.

README.md already gives these limits too, and earlier tickets accepted them. Each can still hide a conflict:
- bo means to close his W-11, and types W-1, which is ann's weld. The pipe is then cleared, and her permit can't be reopened under its number.
- Welding on main at 25,21 is 1 m from the grating. A pipe opening on cellar at 39.01,21 is within 15 m of it, but 1 cm too far from the grating, and is cleared.
- A-1 runs over between two pages of `LIST only=overdue`, and is on none of them. Only the count changes.
