// Answers one datagram, which holds a supervisor's token, a tag for the reply to repeat, and then a
// command.
import cores
import error
import tasks
import server/auth
import server/config
import server/rules
import server/saved_state { Database, Tx }
import server/slots
import ./advice { advise }
import ./board { Board, Filter }
import ./hours { Time }
import ./names { Name }
import ./pending { Extension, Pending }
import ./refusal { Refusal }
import ./reply
import ./request { Command }
import ./site { Site }
import ./snapshot { Snapshot }
import ./state { Stamp, State, database }
import ./timekeeping { AdviceTime, ClockBehind }
import ./work { Work }

// Each board that's being drawn takes a thread and a copy of the open work, so LISTs take turns.
const max_boards_drawn_at_once = 2
pub const max_lists_at_once = 256
const list_limit = slots.Limit { name: "lists", max_per_key: max_lists_at_once }

pub data Setup { site: Site, tokens: config.Tokens }

// A stranger gets no reply at all. A sender's address can be forged, so replies could otherwise be
// used to flood someone else.
pub fn answer(setup: Setup, datagram: [u8]) -> Text? {
  // **Strangers.** Nothing is done, and nothing is said, unless the token was recognized.
  claim if result is not none { auth.verify_token_text returned some(_) }
  claim before auth.verify_token_text(_, tokens) { identical(tokens, setup.tokens) }
  claim before run(site, supervisor, _, command) {
    last auth.verify_token_text returned some(proof)
      and proof.id == supervisor
      and site == setup.site
      and last request.parse returned command
  }

  // **No silence.** The first word is checked as a token. If it's recognized, and the second is a
  // valid tag, there's a reply, whatever bytes follow them.
  spec sent = datagram.words().list()
  claim if sent.get(0)?.utf8() is some(token) { auth.verify_token_text(token, _) called }

  claim if auth.verify_token_text returned some(_)
      and sent.get(1)?.utf8() is some(word)
      and Name.of(word) is not none {
    result is not none
  }

  // A request that isn't UTF-8 does nothing.
  claim if datagram.utf8() is none { run never called }

  // The reply is the command's, or else an ERROR.
  claim if result is some(text) { last run returned text or text.starts_with("ERROR ") }

  words = datagram.words()
  proof = try auth.verify_token_text(try words.get(0)?.utf8(), setup.tokens)
  tag = try Name.of(try words.get(1)?.utf8())
  text = datagram.utf8() else return reply.refused(tag, :bad_request)
  run(setup.site, proof.id, tag, request.parse(text.words().list()[2..])) catch e {
    refusal = match e {
      Refusal(refusal) => refusal
      ClockBehind(behind) => {
        behind.log()
        Refusal.clock_behind
      }
      error.Error(failure) => {
        Log.line("can't save a change: {failure}")
        if failure.had_no_effect() { Refusal.not_saved } else { Refusal.unsure }
      }
    }

    reply.refused(tag, refusal)
  }
}

fn run(site: Site, supervisor: Str, tag: Name, command: Command) -> Text {
  // **All the open work.** Advice is on the work that was asked about, against everything else
  // that's on disk.
  claim before advise(used_site, _, work, _) {
    used_site == site
      and site.refusal(work) is none
      and if command is :show(id, _) {
        last State.open_permits returned all
          and all.any(permit => permit.id == id and permit.work == work)
      } else {
        command is :extend(_, _, _) or command.work() == work
      }
  }

  claim before advise(_, _, work, _) {
    command is not :extend(_, _, _)
      or any State.extend(_, _, _, _, _) returned :done(extended) { extended == work }
  }

  claim before advise(_, open, _, _) {
    last State.open_permits returned all
      and open == all.filter(permit => command.subject() != permit.id)
  }

  claim before State.open_permits(listed) {
    last Snapshot.read returned snapshot and identical(listed, snapshot.register.value)
  }

  // Work is saved before the register is read, so of two jobs opened at once, one sees the other.
  claim before Snapshot.read(_) {
    command.records() is none or Database<State>.change returned _
  }

  // **The time.** Nothing is advised on or recorded while the clock is behind, and no advice is for
  // an earlier time than the last.
  claim before advise(_, _, _, _) { State.check_clock returned _ }
  claim before State.record(_, _, _, _) { State.check_clock returned _ }
  claim before State.extend(_, _, _, _, _) { State.check_clock returned _ }
  claim before advise(_, _, _, now) { last AdviceTime.advance returned now }
  claim before State.check_clock(_, _, last_advice) { AdviceTime.latest returned last_advice }

  // An extension is only saved if it has passed the test for overdue work, and has been made
  // pending.
  claim before State.extend(_, id, end, _, _) {
    refuse_or_hold_clock(id, end, _, _) returned _ and Pending.add(Extension { id, end }) called
  }

  // Work can be closed whatever the clock reads.
  claim if command is :close(_) { State.check_clock never called }

  // **Confirmation.** The reply is that advice, and only confirms a change that has been saved.
  claim before reply.advised(used_tag, advice, recorded, _) {
    used_tag == tag and last advise returned advice and recorded == command.records()
  }

  claim before reply.advised(_, _, recorded, _) {
    recorded is none
      or (Database<State>.change returned _
        and (State.record returned _ or State.extend returned :done(_)))
  }

  claim before reply.shown(used_tag, permit, advice, _) {
    used_tag == tag
      and command.subject() == permit.id
      and last State.open_permits returned all
      and all.has(permit)
      and last advise returned advice
  }

  claim before reply.closed(used_tag, id) {
    used_tag == tag
      and command == :close(id)
      and Database<State>.change returned _
      and State.close returned :done(_)
  }

  claim before reply.history(used_tag, closed) {
    used_tag == tag
      and command is :show(id, _)
      and last State.closed_permit(_, sought) returned some(closed)
      and sought == id
  }

  claim before State.closed_permit(searched, _) {
    last Database<State>.state returned register and identical(searched, register.value)
  }

  // **The board.** It's drawn as was asked, from all that's on disk, and under the same rules for
  // the time as advice.
  claim before board.draw(used_site, open, filter, sender, now) {
    used_site == site
      and command is :list(asked, _)
      and filter == asked
      and filter.refusal(site) is none
      and sender == supervisor
      and last State.open_permits returned open
      and State.check_clock returned _
      and last AdviceTime.advance returned now
  }

  claim before reply.board_page(used_tag, drawn, after) {
    used_tag == tag
      and last current_board returned drawn
      and command is :list(_, asked)
      and after == asked
  }

  claim if command is :list(_, _) | :show(_, _) { Database<State>.change never called }

  // The store also reports success for a change that it was told to discard.
  claim Tx.rollback never called and Tx.dry_run never called

  // A closing or an outage may use the room that the store keeps in reserve, so a full server can
  // still take it.
  claim before reply.closed(_, _) { Tx.allow_when_full called }
  claim before reply.advised(_, _, recorded, _) {
    recorded is none
      or command.work()?.job is not none
      or Tx.allow_when_full called
      or any State.extend(_, _, _, _, _) returned :done(extended) { extended.job is not none }
  }

  claim if succeeds {
    last reply.advised returned result
      or last reply.closed returned result
      or last reply.shown returned result
      or last reply.history returned result
      or last reply.board_page returned result
  }

  // **Entries.** Only what was asked for is entered, under the name of the supervisor who asked.
  claim before State.record(_, id, work, stamp) {
    command.opens() == id and command.work() == work and stamp.by == supervisor
  }

  claim before State.extend(_, id, end, used_tag, stamp) {
    command is :extend(named, asked, _)
      and id == named
      and end == asked
      and used_tag == tag
      and stamp.by == supervisor
  }

  claim before State.close(_, id, used_tag, stamp) {
    command == :close(id) and used_tag == tag and stamp.by == supervisor
  }

  match command {
    :check(work, skip) => check(site, tag, work, skip)
    :open(id, work, skip) => record(site, supervisor, tag, id, work, skip)
    :extend(id, end, skip) => extend(site, supervisor, tag, id, end, skip)
    :close(id) => close(supervisor, tag, id)
    :show(id, skip) => show(site, tag, id, skip)
    :list(filter, after) => list(site, supervisor, tag, filter, after)
  }
}

// ## CHECK

fn check(site: Site, tag: Name, work: Work, skip: Size) -> Text {
  if site.refusal(work) is some(refusal) { fail refusal }
  snapshot = Snapshot.read()
  if work.hours.have_ended(snapshot.reading) { fail snapshot.refusal(:hours_over) }
  (open, now) = snapshot.open_work()
  reply.advised(tag, advise(site, open, work, now), recorded: none, skip: skip)
}

// ## OPEN and OUT

fn record(site: Site, supervisor: Str, tag: Name, id: Name, work: Work, skip: Size) -> Text {
  if site.refusal(work) is some(refusal) { fail refusal }
  last_advice = AdviceTime.latest()
  checked_at = database.change(rules.no_caller(), (state, tx) => {
    // A job never uses the store's reserve.
    claim if work.job is not none { Tx.allow_when_full never called }

    (stamp, reading) = stamp_now(supervisor)
    state.check_clock(reading, last_advice)
    state.record(id, work, stamp)
    if work.job is none { tx.allow_when_full() }
    reading
  })

  confirm(site, tag, id, work, checked_at, skip)
}

// ## EXTEND

fn extend(site: Site, supervisor: Str, tag: Name, id: Name, end: Time, skip: Size) -> Text {
  refuse_or_hold_clock(id, end, tag, supervisor)
  ticket = Pending.add(Extension { id, end })
  last_advice = AdviceTime.latest()
  (extended, checked_at) = database.change(rules.no_caller(), (state, tx) => {
    // Neither a job nor a refusal uses the store's reserve.
    claim before Tx.allow_when_full(_) {
      last State.extend returned :done(saved) and saved.job is none
    }

    // A failure would undo the note of an unknown id.
    claim if State.extend returned :unknown_id { succeeds }

    (stamp, reading) = stamp_now(supervisor)
    state.check_clock(reading, last_advice)
    outcome = state.extend(id, end, tag, stamp)
    if outcome is :done(work) {
      if site.refusal(work) is some(refusal) { fail refusal }
      if work.job is none { tx.allow_when_full() }
    }

    (outcome, reading)
  })

  _ = take ticket
  :done(work) = extended else fail Refusal.unknown_id
  confirm(site, tag, id, work, checked_at, skip)
}

// Work that was overdue at the last advice has to stay so. An end that's still to come is refused,
// and one that has passed holds the clock, by moving AdviceTime up to it.
fn refuse_or_hold_clock(id: Name, end: Time, tag: Name, supervisor: Str) {
  claim if succeeds {
    last Database<State>.state returned on_disk
      and last AdviceTime.latest returned time
      and (not on_disk.would_put_on_time(id, end, time) or AdviceTime.advance(end) called)
  }

  // The time of advice is never moved past the clock.
  claim before AdviceTime.advance(time) { last Clock.now returned clock and time <= clock }

  register = database.state()
  last_advice = AdviceTime.latest()
  if not register.would_put_on_time(id, end, last_advice) { return }

  reading = Clock.now()
  register.check_clock(reading, last_advice)

  // The change would refuse a stale copy too, but by then it would have been told `overdue`, or
  // have held the clock.
  if register.has_refused_extension(id, tag, supervisor) { fail Refusal.stale_extend }
  if reading < end { fail Refusal.overdue }

  // Otherwise the clock could be set back to before that end while it's being saved.
  _ = AdviceTime.advance(end)
}

// ## CLOSE

fn close(supervisor: Str, tag: Name, id: Name) -> Text {
  outcome = database.change(rules.no_caller(), (state, tx) => {
    (stamp, _) = stamp_now(supervisor)
    closing = state.close(id, tag, stamp)
    if closing is :done(_) { tx.allow_when_full() }
    closing
  })

  if outcome is :unknown_id { fail Refusal.unknown_id }
  reply.closed(tag, id)
}

// ## SHOW

fn show(site: Site, tag: Name, id: Name, skip: Size) -> Text {
  // Closed work is shown whatever the clock reads.
  claim before State.check_clock(_, _, _) { State.closed_permit returned none }

  snapshot = Snapshot.read()
  if snapshot.register.closed_permit(id) is some(closed) { return reply.history(tag, closed) }
  shown = snapshot.register.open_permit(id) else fail snapshot.refusal(:unknown_id)
  if site.refusal(shown.work) is some(refusal) { fail snapshot.refusal(refusal) }
  (open, now) = snapshot.open_work()
  others = open.filter(permit => permit.id != id)
  reply.shown(tag, shown, advise(site, others, shown.work, now), skip)
}

// ## LIST

fn list(site: Site, supervisor: Str, tag: Name, filter: Filter, after: Name?) -> Text {
  if filter.refusal(site) is some(refusal) { fail refusal }
  reply.board_page(tag, in_turn(() => current_board(site, filter, supervisor)), after)
}

// The wait for a turn ends at the request's deadline.
fn in_turn<E>(draw: fn() -> Board fails E) -> Board {
  slots.try_run(list_limit, "lists", () => {
    slots.run_when_free("boards", () => max_boards_drawn_at_once, forever, draw)
      else fail Refusal.busy
  }) else fail Refusal.busy
}

fn current_board(site: Site, filter: Filter, supervisor: Str) -> Board {
  claim if succeeds { board.draw returned result }

  (open, now) = Snapshot.read().open_work()

  // Other requests are answered meanwhile. It has no deadline, or a site whose board takes longer
  // than that could never be shown.
  tasks.uncanceled(
    forever,
    () => cores.compute(() => board.draw(site, open, filter, supervisor, now)),
  ) else panic("with no deadline, the work is never dropped")
}

// ## What the changes share

// Advises on work that has just been saved. The clock passed its check at `checked_at`.
fn confirm(site: Site, tag: Name, id: Name, work: Work, checked_at: Moment, skip: Size) -> Text {
  // This reads after the write, so that if two jobs are saved at once, the later sees the other.
  // If the clock was set back during the save, it's too late to refuse.
  Snapshot { register, reading } = Snapshot.read(not_before: checked_at)
  others = register.open_permits().filter(permit => permit.id != id)
  now = AdviceTime.advance(reading)
  reply.advised(tag, advise(site, others, work, now), recorded: id, skip: skip)
}

// Returns the stamp for an entry, and the clock's exact reading. Call it inside the change, since a
// reading from before its turn could be earlier than work that went ahead of it. Nor will `tx.now`
// do, since it hides a step back of up to a minute.
fn stamp_now(supervisor: Str) -> (Stamp, Moment) {
  reading = Clock.now()
  (Stamp { by: supervisor, at: reading.round_down(1ms) }, reading)
}
