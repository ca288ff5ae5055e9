# Notes

## Rules that must always hold
1. A clash between two jobs is found whichever one is proposed first.
2. Overdue work counts as active until it is closed. While the server runs, work that it has called overdue is never treated as on time again.
3. I'm never told that a job is clear while open work would endanger it or be endangered by it, on my deck, above or below, or if too few fire pumps, or other safety equipment, would be available at any moment of it.
4. No wall earns me a clearance when there's grating on both sides of it, underfoot or overhead, that the hazard can reach from both jobs. The two sides' gratings have to be at one elevation.
5. The period that I'm offered is clear, and no earlier one is.
6. A shortened reply keeps its exact counts, whether of conflicts or of the board, and never looks complete or like a clearance. No board looks like a clearance.
7. Work that the server has confirmed stays on record until someone closes it, and counts until at least the latest end that was confirmed, whatever crashes, and however datagrams are repeated or delayed. A CLOSE means whatever is open under its id when it first arrives.
8. An EXTEND changes nothing but the end of the one permit that it names, and never makes that earlier. One that was refused as `unknown-id` never changes a permit, whatever crashes, and however datagrams are repeated or delayed.
9. However many jobs are open, they never take the room that's kept for breakdowns.
10. Paging through the board shows me each permit exactly once if it's open and matches throughout, whatever is opened or closed between pages.
11. The board and SHOW give a permit just the conflicts that repeating its OPEN or OUT would, whatever the filters.
12. A request with my token and a valid tag is never ignored because of the bytes that follow them.

## Other rules
- A unit that several jobs disable is missing once. An outage is overdue, and goes on, just as a job does.
- A job that stands on a wall's line isn't shielded by it.
- Each wall counts alone, so the corner of a room is an end that a hazard can get around.
- An OPEN or an OUT of hours that have ended is recorded, as overdue work.
- A CHECK has no id, so it counts the job itself if that's already open. To ask again about open work, SHOW it, or repeat its OPEN with its units in any order.
- Work has been called overdue once any AS-OF since the server started has reached its end, whichever permits that reply named. Until then, it can be extended even though its end has passed.
- Work that has been called overdue can still be given a later end that has passed too, since it stays overdue. That holds the clock at the new end, even if the change can't be saved. A `stale-extend` doesn't hold it.
- If a permit's end has passed while an EXTEND that would put it on time is being saved, advice and boards wait for that save.
- An EXTEND's advice is for the end that it gave, even if another has since given a later one.
- A job that disables equipment is still a job, so only OUT can use the room that's kept for breakdowns.
- A folder that only has other files, or whose register files have been emptied, has no register. One that's partly damaged still has one, so `--new` never replaces it.
- The server won't start if the site file no longer has the kind, place or equipment of some open work. Close that work under the old file first.
- A request that's malformed, or that the site doesn't know, gets its own error even while the clock is behind. Otherwise `clock-behind` comes first, even for a repeat, for hours that have ended, or for a SHOW of an unknown id.
- AS-OF shows whole seconds, so a clock that goes back within that second isn't behind it. Advice is then for the later time.
- If the clock is set back while an OPEN, an OUT or an EXTEND is being saved, the work is still confirmed, with advice for the latest time that the server has used.
- A permit has to be all that `only` names, so `only=mine,overdue` is my overdue work. A word may be repeated.
- If a request has several unknown names, the error is for the unit, then the kind, then the deck.
- Ids and units are sorted by their bytes, so `W-10` comes before `W-2`, and `Z` before `a`.
- In a supervisor's name, the spaces and control characters are Unicode's, and include the marks that change the direction of text. They're replaced before the name is cut. Two supervisors may be shown alike, but `mine` tells them apart.
- A SHOW of closed work or of an unknown id has no AS-OF, so it doesn't hold the clock. Closed work ignores `skip`.
- HISTORY has what the server's clock read, however small a step back it had taken, so work that was closed while the clock was behind may seem to have been closed before it was opened.
- A board's AS-OF is when its turn came. Since a CHECK doesn't wait for it, a board can arrive after advice with a later AS-OF.
- `busy` comes after errors in the LIST itself, and before `clock-behind`. It doesn't hold the clock.
