# Can These Jobs Run Together

On an offshore platform, welding on one deck can endanger a crew that's opening a pipe on the deck beneath. This program is a UDP server that finds such conflicts before a permit is signed.

A supervisor's handheld sends it a job's kind, place and hours, and any equipment that the job disables. The server checks that against the open work nearby, above and below, and against the safety equipment that's out of service. It replies with the conflicts and the first clear period. That's advice for the person who signs the permit, and the server never refuses to record work because it conflicts.

## Running it
Run this in bash, from the project's folder. It builds the server, starts it on an empty register of work, records some welding, and asks about opening a pipe on the deck beneath:

    stet build
    token=$(od -An -N16 -tx1 /dev/urandom | tr -d ' ')
    TOKENS=ann:$token tmp/main --listen 127.0.0.1:7400 --site site.example.json --data "$(mktemp -d)" --new &
    sleep 1
    exec 3<> /dev/udp/127.0.0.1/7400
    ask() { echo "$token $*" >&3; timeout 2 dd bs=1200 count=1 status=none <&3; }
    morning='from=2030-05-01T08:00:00Z to=2030-05-01T12:00:00Z'
    ask q1 OPEN id=W-1 kind=welding deck=main at=20,20 $morning
    ask q2 CHECK kind=pipe-opening deck=cellar at=25,20 $morning
    kill $!

The server logs a few lines as it starts. Then you get these two replies, except that AS-OF has the time at which you asked:

    CLEAR q1
    RECORDED W-1
    AS-OF 2030-05-01T07:00:00Z
    WINDOW from=2030-05-01T08:00:00Z to=2030-05-01T12:00:00Z
    END
    CONFLICTS q2 1
    AS-OF 2030-05-01T07:00:00Z
    WINDOW from=2030-05-01T12:00:00Z to=2030-05-01T16:00:00Z
    CLASH W-1 rule=sparks kind=welding deck=main at=20.00,20.00 from=2030-05-01T08:00:00Z to=2030-05-01T12:00:00Z
    END

The welding is clear, and is now on record. The pipe opening clashes with it, since sparks can fall through a grating, but it would be clear from 12:00 to 16:00.

To run it for a real platform, change these settings:
- `--site` names the file that describes your decks and rules. See [The site file](#the-site-file).
- `--data` names the folder that holds the register, so choose one that will last.
- `--new` creates the register, so give it at the first start only. The server refuses to start without it where there's no register, as with a mistyped `--data` or a disk that isn't mounted, and with it where there is one. Neither refusal creates or changes anything. There's no need to set the DATA_THERE that the first start's log mentions.
- TOKENS has a `name:token` pair for each supervisor, with commas between. Make each token from 16 random bytes, since guesses aren't slowed down.

The server exits with 2 if a setting is wrong or a start is refused as above, 3 if another server is using the data folder, and 4 if the register is damaged.

## How far to trust it
Stet's prover has checked these statements for every input. They start from a site and a request that have been read, and they rely on Stet's store and its check of tokens.
- Advice has exactly the conflicts that the site's rules give, and the period that it offers is the first clear one.
- A clash between two jobs is found whichever one is proposed first.
- Overdue work counts as active until it's closed.
- Advice only begins with `CLEAR` if there are no conflicts, and otherwise it begins with their exact number, however much it's shortened.
- Work is only confirmed once the store has said that it's saved. After that, it can only be extended or closed.

The rest is only tested. That includes reading requests and the site file, accepting and answering a valid request, the text of a reply after its first line, which error is given, requests that race, and surviving a crash or a power failure. Nothing here shows that your site's rules match how a real hazard spreads.

Read the [Limits](#limits) before you rely on the server. [What's proved](#whats-proved) and [What's only tested](#whats-only-tested) have the full lists.

## Requests
A request is one datagram of UTF-8 text. It has a token, a tag, a command, and `name=value` fields in any order, with spaces between them. The tag is a word of your choosing, which the reply repeats. A job is work at a place, an outage is equipment that's out of service, and a permit is either of those once it has been recorded.

| Command | Fields | What it does |
|-|-|-|
| `CHECK` | `kind deck at from to [disables] [skip]` | Gives advice, and records nothing |
| `OPEN` | `id`, and the same | Records a job, and gives advice on it |
| `OUT` | `id disables from to [skip]` | Records equipment that's out of service, and gives advice on it |
| `EXTEND` | `id to [skip]` | Gives an open job or outage a later end, and gives advice on it |
| `CLOSE` | `id` | Ends a job or an outage |
| `LIST` | `[deck] [kind] [unit] [only] [after]` | Gives the board of open permits, and records nothing |
| `SHOW` | `id [skip]` | Gives advice on open work, or the history of closed work, and records nothing |

- `at` is `x,y` in metres, with up to two decimals. `from` and `to` are RFC 3339 times, and `to` isn't included. `disables` is up to 32 units, as in `FP-A,GD-1`.
- A tag, an id or a name is 1 to 32 letters, digits or `./-_`, and case matters.
- A new job is refused as `full` once 2,000 permits of either sort are open, and an outage once 2,200 are. An EXTEND takes no new place. OUT, CLOSE and an outage's EXTEND may also use the memory and disk that are kept in reserve.
- **An outage that was refused, for any reason, isn't counted** until it's sent again and recorded. Meanwhile advice takes that equipment to be working.
- Give each question a new tag, and ignore a reply with any other, since it may be an old one.
- No reply is never a clearance. Send the request again with the same tag, so that the server can tell that it's a copy. A request with a wrong token or no valid tag gets none.
- If the rest of a request isn't UTF-8, it gets `bad-request` before any other error, and changes nothing.

## Replies
A reply is one datagram of at most 1,200 bytes. Its first line is one of these, and its last is `END`.

| First line | Meaning |
|-|-|
| `CLEAR tag` | There are no conflicts. Nothing else is a clearance |
| `CONFLICTS tag N` | There are exactly N, however many are listed |
| `BOARD tag T overdue=A in-conflict=B` | Exactly T open permits match, of which A are overdue and B have a conflict, whichever page this is |
| `CLOSED tag id` | The work is closed, and that's on disk |
| `ERROR tag reason` | The request was refused, for one of the reasons under [Errors](#errors) |

Advice has these lines in between. Shortages are listed first, and then clashes in order of id.

| Line | Meaning |
|-|-|
| `RECORDED id` | The work is on disk |
| `AS-OF time` | When the advice was true. Work may be opened or overrun later, so ask again before starting. If this isn't the right time, overdue work may have been missed |
| `WINDOW from=… to=…` | The first clear period of the same length, from the proposed start on |
| `WINDOW none` | Waiting won't help. Usually overdue work has to be closed, or the job disables too much by itself |
| `SHORT rule available=… required=… from=… with=ids` | An equipment rule that's broken, as at the first moment that it is. Up to five permits that have a part are named, and the rest counted, as in `+2` |
| `CLASH id rule=… kind=… deck=… at=… from=… to=…` | An open job that clashes, under the first rule in the site file that it breaks. The line ends with `overdue` if it is |
| `MORE n skip=k` | n more conflicts didn't fit. Repeat the request with `skip=k` to list them |

## Errors
An error is never a clearance. A request that gets one hasn't opened, extended or closed any work, except that after `unsure` it may have.

| Reason | What happened | What to do |
|-|-|-|
| `bad-request` | The request isn't UTF-8, its command is missing or unknown, or a field is unknown, repeated or has no `=`. | Correct the request. |
| `missing field` | The command needs that field. | Add it. |
| `bad-value field` | That field's value can't be read or is out of range. You also get `bad-value to` if the work doesn't end after it starts. | Correct the value. |
| `unknown-kind` | The site has no such kind of job. | Check the spelling and the case. |
| `unknown-deck` | The site has no such deck. | Check the spelling and the case. |
| `unknown-equipment unit` | None of the site's equipment rules counts that unit. | Correct it, and send the whole request again. |
| `off-deck` | The place isn't on that deck. | Check `at` and `deck`. |
| `hours-over` | A CHECK asked about hours that have already ended. | Ask about later hours. |
| `clock-behind` | The server's clock has gone back. | Tell whoever runs the server. [The clock](#the-clock) says how to recover. |
| `id-in-use` | Different work is open under that id. | Use a new id. To move or shorten work, open it under a new id, and then close the old one. |
| `id-closed` | That id's work has been closed, and an id is never used again. | Open the work under a new id. |
| `unknown-id` | No work has been recorded under that id. | Check the id. If the work is opened later, close or extend it with a new tag. |
| `stale-close` | Your CLOSE with this tag and id got `unknown-id` before the work was opened, so this is taken for a late copy. | If you mean to close the work, use a new tag. |
| `stale-extend` | Your EXTEND with this tag and id got `unknown-id` before the work was opened, so this is taken for a late copy. | If you mean to extend the work, use a new tag. |
| `would-shorten` | The permit already ends later than the `to` of this EXTEND. | SHOW it to see its end. |
| `overdue` | The work has been called overdue, so an EXTEND can't put it back on time. | Open it under a new id, and then close the old one. |
| `full` | Too many permits are open. | Close work that has finished, and send it again. |
| `busy` | Too many LISTs are waiting for their turn. | Send it again. |
| `not-saved` | This request's change couldn't be saved, as when the disk or memory is full. An earlier copy of it may be on record. | Send it again with the same tag, and tell whoever runs the server if it goes on. |
| `unsure` | The change may or may not have been saved. | Send it again with the same tag. |

## Extending a permit
Any supervisor may move the end of open work to a later `to`. Everything else stays, including who opened it and when. The reply is the advice that its OPEN or OUT would get with the new end, and the extension is recorded even if it conflicts.

W-1 is welding until 12:00, and P-1 opens a pipe beneath it from 13:00. At 11:00, `q1 EXTEND id=W-1 to=2030-05-01T13:00:00Z` gets:

    CLEAR q1
    RECORDED W-1
    AS-OF 2030-05-01T11:00:00Z
    WINDOW from=2030-05-01T08:00:00Z to=2030-05-01T13:00:00Z
    END

Another hour, by `q2 EXTEND id=W-1 to=2030-05-01T14:00:00Z`, runs into P-1:

    CONFLICTS q2 1
    RECORDED W-1
    AS-OF 2030-05-01T11:00:00Z
    WINDOW from=2030-05-01T17:00:00Z to=2030-05-01T23:00:00Z
    CLASH P-1 rule=sparks kind=pipe-opening deck=cellar at=25.00,20.00 from=2030-05-01T13:00:00Z to=2030-05-01T17:00:00Z
    END

- From then on, advice, LIST, SHOW and the closed record have the new end. An OPEN or an OUT is a repeat if it gives the new end, and is `id-in-use` with the old one.
- The permit's present end changes nothing, so the request can be sent again. An earlier one is `would-shorten`, so **an extension can't be taken back.** Closed work is `id-closed`, and any other id is `unknown-id`.
- An EXTEND that gets `unknown-id` is remembered by its supervisor, tag and id, or else gets `not-saved` or `unsure`. While work is open under that id later, a copy gets `stale-extend` and changes nothing, whatever its `to`. That comes after `clock-behind`, and before `would-shorten` and `overdue`. A new tag or another supervisor can extend the work. A refused EXTEND never blocks a CLOSE, nor a refused CLOSE an EXTEND.
- **Extend work before it runs over.** Work that the server has called overdue is never put back on time while it runs. So once any AS-OF has reached a permit's end, a `to` that's still to come gets `ERROR tag overdue`. Open the work under a new id instead, and then close the old one.

## The board
A board has its BOARD line, an AS-OF, and a line for each permit in order of id:

    JOB id by=… kind=… deck=… at=… from=… to=… disables=… conflicts=N overdue
    OUTAGE id by=… from=… to=… disables=… conflicts=N overdue

- `by` is whoever first opened it, with `_` for each space or control character, and cut to 32 bytes.
- `disables` names up to five units and counts the rest, and is left out if there are none.
- N is the count that repeating its OPEN or OUT would get, whatever the filters. `overdue` is there only if it is.
- If some lines don't fit, the last before END is `MORE n after=id`. Repeat the request with that `after` for the other n. A permit that's open and matches throughout is listed exactly once, whatever changes between pages.

LIST gives the permits that match every filter. `deck` and `kind` match only jobs, and `unit` matches any permit that disables it. A name that the site doesn't know is an error, as in a CHECK. `only` is one or more of `mine`, `overdue` and `in-conflict`, with commas between.

SHOW gives open work the advice that a repeat would, with its line in place of RECORDED. Closed work gets `CLOSED tag id`, its line without `conflicts` or `overdue`, and `HISTORY opened=time closed=time closed-by=name`.

### A handover
This morning, ann opened the welding W-1, and bo opened P-1 for the afternoon and took out a pump. All three were clear. At 12:30, bo takes over, and sends `q1 LIST`:

    BOARD q1 3 overdue=1 in-conflict=2
    AS-OF 2030-05-01T12:30:00Z
    JOB P-1 by=bo kind=pipe-opening deck=cellar at=25.00,20.00 from=2030-05-01T13:00:00Z to=2030-05-01T17:00:00Z conflicts=1
    JOB W-1 by=ann kind=welding deck=main at=20.00,20.00 from=2030-05-01T08:00:00Z to=2030-05-01T12:00:00Z conflicts=1 overdue
    OUTAGE X-1 by=bo from=2030-05-01T08:00:00Z to=2030-05-01T17:00:00Z disables=FP-A conflicts=0
    END

On a long board, `LIST only=overdue` would find W-1, and `LIST only=mine,in-conflict` would find P-1. `q2 SHOW id=P-1` says what's in its way:

    CONFLICTS q2 1
    JOB P-1 by=bo kind=pipe-opening deck=cellar at=25.00,20.00 from=2030-05-01T13:00:00Z to=2030-05-01T17:00:00Z conflicts=1
    AS-OF 2030-05-01T12:30:00Z
    WINDOW none
    CLASH W-1 rule=sparks kind=welding deck=main at=20.00,20.00 from=2030-05-01T08:00:00Z to=2030-05-01T12:00:00Z overdue
    END

Once bo has seen that the welding has stopped, `q3 CLOSE id=W-1` makes P-1 clear again, and `q4 SHOW id=W-1` gives the record:

    CLOSED q4 W-1
    JOB W-1 by=ann kind=welding deck=main at=20.00,20.00 from=2030-05-01T08:00:00Z to=2030-05-01T12:00:00Z
    HISTORY opened=2030-05-01T07:00:00Z closed=2030-05-01T12:40:00Z closed-by=bo
    END

## The clock
Being overdue goes by the server's clock. That is *behind* while it reads earlier than an AS-OF given since the server started, or than the time at which any open work was recorded. CHECK, OPEN, OUT, EXTEND, LIST and SHOW then get `ERROR tag clock-behind` and record nothing, but CLOSE still works, and so does a SHOW of closed work. At each refusal, the log says what time the clock must reach, and names any open work that holds it there.

If the clock is slow, put it right. If it had run fast and has been put right, either wait until it reaches that time, or:
1. Stop signing permits, and write down the work that the log names.
2. CLOSE that work.
3. Restart the server, which forgets its AS-OFs.
4. Send the same work again under new ids, with any outage that was refused. Until then it isn't counted, so only sign permits again afterward.

A clock that's wrong but not behind can't be noticed. After a restart, that's any time from the recording of the newest open work on, so overdue work can look on time. Check AS-OF against a watch, above all after a restart.

## The site file
site.example.json shows every field. Lengths are in metres, and all decks share one plan. The file is read at startup, and a mistake in it stops the server with exit code 2.
- A **deck** has an `elevation`, a rectangular `area`, open `gratings` and solid `walls`. Decks at one elevation may overlap, and a grating in one is then open in all of them. A grating may overhang its own deck, but has to share some area with it. Both ends of a wall have to be in its own deck's area, or exactly on the edge.
- A **clash rule** keeps two kinds of job more than `distance` apart on the plan, whichever is on top. With `height`, it doesn't apply to decks further apart than that. It passes through everything but what's in `stopped_by`:
  - `walls`: a wall between two jobs on one deck shields them, unless one of its ends is within the distance of both, or each side of its line has a grating that is. One that spans the line serves for both sides, and one that only touches it serves for its own. The gratings may be in any decks, but have to be at one elevation: the wall's own, or a higher one that the hazard reaches. It reaches one just if the two jobs would clash under that rule with one of them lifted to it, so `height` and `floors` apply.
  - `floors`: any floor between two jobs shields them, unless a grating at its level, or the open air past its edge, is within the distance of both.
- An **equipment rule** keeps `min_available` of its `units` in service. It binds all work, even the repair, or with `during`, the jobs of those kinds and any work that disables a unit while one is active.
- The optional list **`equipment`** names the site's units. With it, a rule that names any other is a mistake, and without it a misspelled unit goes unnoticed. It changes nothing else, so a request can still only name units that some rule counts.

## Limits
- **The server only knows what handhelds tell it,** by OPEN, OUT, EXTEND and CLOSE. Work that conflicts is still recorded, so `RECORDED` isn't a clearance.
- **CLOSE names only an id,** and closes whatever is open under it when it first arrives. A mistyped id can close someone else's work, and so can a CLOSE that's held up until other work has taken its id. Any supervisor may close any work.
- **Only `unknown-id` is remembered,** for a CLOSE or an EXTEND. A late copy of a request that got any other error can still take effect.
- **An EXTEND that got `unsure` can get `overdue` when it's sent again.** That happens if it wasn't saved, and the work has been called overdue since.
- **Pages of conflicts aren't tied together.** If work is opened, extended, closed or becomes overdue between two pages, a conflict may be on neither, even with the same count. Start again if that may have happened.
- **Each page of the board is for its own AS-OF.** A permit that's opened, or begins to match, is missed if paging has already passed its id.
- **LISTs take turns,** two at a time, while other requests go ahead. One gets `busy` if it has waited 4 s, or if 256 are already waiting or being answered.
- **Closed work stays in memory** for good, at up to 2 KB each, and so does each refusal that's remembered. Once memory or disk is full, new jobs and new refusals of that kind get `not-saved`, and extensions of jobs may. So do the other changes if the reserve runs out. While memory is full, a question that needs over 1/64 of it gets no reply. On the costliest register, a CHECK needs 6 MB and a LIST 20 MB, so give the server 2 GB.
- **Windows leave no margin,** since work is expected to end on time. They never depend on overdue work ending.
- **An opening counts if it's within the distance of both jobs,** whether it's a grating, a deck's edge or a wall's end. The length of the path through it isn't measured, and wind and ventilation aren't modelled.
- **Walls have no height.** Gratings over a wall are a way past it, however tall it is, and any other wall is taken to be high enough.
- **A register that's cut short after a crash is used as it is,** so a bad copy of the data folder can lose confirmed work. A crash alone loses none, and after a clean stop a register that's cut short is refused.
- **A data folder that's swapped while it's in use may go unnoticed for about two seconds,** and work that's confirmed in that time can be lost. Stop the server before you move or replace the folder.
- **TOKENS needs commas.** With a space or a semicolon in place of one, the server starts, but doesn't answer those supervisors.
- **Nothing is encrypted or signed,** so run the server on a private network or a VPN.

## What's proved
The proofs cover the calls that return. They rely on Stet's store, and on its check of a token, working as documented. They don't show that a valid request is accepted, or that it never panics on its way to a reply. That's only tested.

**The advice,** for any site, open work and time:
- Two jobs clash exactly as the site's rules say, by kind, distance, height, walls and floors. That covers walls in any direction, and every centimetre of the plan.
- Floors never shield two jobs if each level between them has a spot, on a grating or in open air, that's within the rule's distance of both. That holds however the decks overlap.
- Walls never shield two jobs if each wall between them has a spot of grating on either side, facing each other across it, with both spots within the rule's distance of both jobs. The spots may be underfoot, or at one elevation overhead that's within the rule's height, if floors don't stop the rule or each level on the way up is open as above.
- Open work counts as active during its hours, and from then on for good once they've ended.
- The conflicts are exactly these: each equipment rule that would be broken at any moment of the proposal, and then each open job that clashes with it and is active at the same time.
- A shortage has the first such moment, the numbers available and required then, and just the permits that have a part then. A clash has the open job's id, kind, place and hours, and the first rule that it breaks.
- A clash between two jobs is found whichever one is proposed first. If an equipment rule is reported for either of two jobs in one order, it is for one of them in the other. So if both are cleared in one order, they are in the other, given the same time and the same other work.
- The window is the first period of the proposed length that has no conflict at any moment. It's sought from the proposed start, or from now if the proposed hours have ended. If there's one before the year 10000, it's offered. Unless it's the proposed hours, it doesn't start in the past.

**The board,** for any site, open work, filters and time:
- It has just the open permits that match every filter. That they're in order of id, with none twice, is checked on every call.
- Each permit's count is the number of conflicts in the advice on its work against all the other open work, which is what a repeat gets.
- A page has each of the board's permits from just after `after` up to the id in its MORE, once. Without a MORE, it has all the rest. So each page begins where the last one ended, whatever has changed since.
- If some permits don't fit, the page still has at least one, and ends with a MORE line that counts the rest exactly.
- Its reply begins with `BOARD` and the exact counts for the whole board.

**The site file,** once it has been read: it only passes its check if each grating shares some area with its own deck, both ends of each wall are on its own deck, and each unit of each rule is in `equipment`, where that's given.

**Any datagram:** if its first word is a recognized token and its second a valid tag, a reply is made, whatever bytes follow. If it isn't UTF-8, no command is run. That the reply is then sent is only tested.

**The commands,** from the point where a request has been read:
- Without a recognized token, nothing is changed and no reply is sent.
- Advice is only given on work whose kind, place and equipment the site knows.
- CHECK, OPEN and OUT advise on the work that was sent, against all the other work that's open on disk. OPEN and OUT read that after their own work is saved.
- EXTEND changes the permit that it names to the end that was sent, and advises on the result against all the other work that's open on disk after the save.
- SHOW advises on the work that's open under its id, against all the rest. For closed work, it takes the history from that id's record, and doesn't check the clock.
- LIST draws its board from all the work that's open on disk at one moment, with the filters that were sent, and only if the site knows their names. CHECK, LIST and SHOW never change the register.
- A reply with advice begins with `CLEAR` exactly when there are no conflicts, and otherwise with `CONFLICTS` and their exact number, whatever is left out. No other reply begins with `CLEAR`. It's sent unaltered, and only to whoever asked.
- No work is recorded or extended, and no advice or board is given, until the clock has been checked. It fails that check just if it reads earlier than the last AS-OF, or than the time at which some open work was recorded. CLOSE doesn't make that check.
- The time that's used for advice and boards only moves forward, so setting the clock back can't put overdue work back on time. That the server remembers this time for as long as it runs is only tested.
- Once that time has reached a permit's end, EXTEND can only give it an end that has passed too, so it stays overdue. That this holds when requests race is only tested.
- Work is only confirmed as recorded, extended or closed once the store has said that the change is saved.
- Closing work, and recording or extending an outage, may use the memory and disk that the store keeps in reserve. Recording or extending a job may not, and nor may noting a refused CLOSE or EXTEND.

**The register,** for a change that the checks above haven't refused:
- It's only opened in a folder where one was found, or with `--new` in a folder where none was. Finding it is only tested.
- No change edits open work except by moving its end later, or removes it except by moving it, as it is, to the closed work. No change edits, removes or reopens closed work. No change adds a job that makes more than 2,000 permits open. No change forgets a refusal that has been noted. These four rules are also checked before each save.
- It takes a job under any new id while fewer than 2,000 permits are open, an outage while fewer than 2,200 are, and any repeat of work that's still open.
- Any work that it has can be closed, except by a copy of a CLOSE that it remembers refusing as `unknown-id`. It notes each such refusal.
- It extends any open work to any end that isn't earlier, however many permits are open, except by a copy of an EXTEND that it has noted. That permit then has that end, and nothing else has changed.
- It notes each EXTEND of an unknown id, by its supervisor, tag and id, and a copy of one never changes a permit. That `unknown-id` is only sent once the note is on disk is only tested.
- It names the supervisor who first opened each permit, and the one who first closed it.

## What's only tested
Tests cover each of these, and no proof does:
- Reading requests and the site file, accepting a sound site, and refusing to start on one that fails its check or doesn't fit the open work. Advice that needed a deck that's missing from the site would panic.
- That the time that's checked, used for advice and saved in the register is the server's clock, and what the log says when it's behind.
- That clashes are listed by id.
- That a CHECK doesn't wait for a board, and when a LIST is `busy`.
- The text of a reply after its first line, including the permits' lines on a page, which ERROR is given, `skip`, and that a reply fits in 1,200 bytes.
- That a valid request is accepted and answered, even on a slow disk, that EXTEND only gives `overdue` for overdue work, and that what the store has saved survives crashes, power failures and a full disk.
- Races: of two clashing jobs or three pump outages sent at once, at most one is cleared, a repeat isn't confirmed before the first copy is on disk, a change isn't shown before then, work isn't called overdue while an extension that puts it on time is being saved, and a sound clock is never taken to be behind.
- That a token never appears in a reply, the log or the saved data, unless it's sent as a tag or an id.

OUT, EXTEND and CLOSE have been tried by hand with the memory full, but never with a real disk that's full.

src/scenes/runs.tests compares every reply with a plain model, over random runs of requests, a clock that moves both ways, and restarts on the example site. src/layouts.tests compares the clash rules with another, on random sites. Neither the proofs nor the models show that the rules match how a real hazard spreads.

With 2,000 jobs open, a check took under 1 ms. It took 0.12 s with 2,200 permits that each disabled 32 units, and an EXTEND takes about as long.

A page of the board took 0.15 s on the costliest register that was found for the example site: 2,200 permits, with 1,000 welds just across the wall from 1,000 pipe openings, all at overlapping hours. It took up to 0.4 s with 2,200 permits that each disabled 32 units under one rule, and each further rule like that adds about 0.3 s. test/run.stet times both registers.
