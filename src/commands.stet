// Answers one datagram, which holds a supervisor's token, a tag for the reply to repeat, and then a
// command. Each command has a function, which begins with what's claimed of it, and `run` has the
// claims that bind them all.
import cores
import error
import tasks
import server/auth
import server/config
import server/rules
import server/saved_state { Database, Tx }
import server/slots
import ./advice { advise }
import ./board { Board, Filter }
import ./hours { Time }
import ./names { Name }
import ./pending { Extension, Pending }
import ./refusal { Refusal }
import ./reply
import ./request { Command }
import ./site { Site }
import ./snapshot { Snapshot }
import ./state { Stamp, State, database }
import ./timekeeping { AdviceTime, ClockBehind }
import ./work { Work }

// Each board that's being drawn takes a thread and a copy of the open work, so LISTs take turns.
const max_boards_drawn_at_once = 2
pub const max_lists_at_once = 256
const list_limit = slots.Limit { name: "lists", max_per_key: max_lists_at_once }

pub data Setup { site: Site, tokens: config.Tokens }

// What a command is run with, besides its own fields.
data Context { site: read Site, supervisor: Str, tag: Name }

// A stranger gets no reply at all. A sender's address can be forged, so replies could otherwise be
// used to flood someone else.
pub fn answer(setup: Setup, datagram: [u8]) -> Text? {
  // **Strangers.** Nothing is done, and nothing is said, unless the token was recognized.
  claim if result is not none { auth.verify_token_text returned some(_) }
  claim before auth.verify_token_text(_, tokens) { identical(tokens, setup.tokens) }
  claim before run(context, command) {
    last auth.verify_token_text returned some(proof)
      and proof.id == context.supervisor
      and context.site == setup.site
      and last request.parse returned command
  }

  // **No silence.** The first word is checked as a token. If it's recognized, and the second is a
  // valid tag, there's a reply, whatever bytes follow them.
  spec sent = datagram.words().list()
  claim if sent.get(0)?.utf8() is some(token) { auth.verify_token_text(token, _) called }

  claim if auth.verify_token_text returned some(_)
      and sent.get(1)?.utf8() is some(word)
      and Name.of(word) is not none {
    result is not none
  }

  // A request that isn't UTF-8 does nothing.
  claim if datagram.utf8() is none { run never called }

  // The reply is the command's, or else an ERROR.
  claim if result is some(text) { last run returned text or text.starts_with("ERROR ") }

  words = datagram.words()
  proof = try auth.verify_token_text(try words.get(0)?.utf8(), setup.tokens)
  tag = try Name.of(try words.get(1)?.utf8())
  text = datagram.utf8() else return reply.refused(tag, :bad_request)
  context = Context { site: setup.site, supervisor: proof.id, tag }
  run(context, request.parse(text.words().list()[2..])) catch e {
    refusal = match e {
      Refusal(refusal) => refusal
      ClockBehind(behind) => {
        behind.log()
        Refusal.clock_behind
      }
      error.Error(failure) => {
        Log.line("can't save a change: {failure}")
        if failure.had_no_effect() { Refusal.not_saved } else { Refusal.unsure }
      }
    }

    reply.refused(tag, refusal)
  }
}

fn run(context: Context, command: Command) -> Text {
  // **The right command.** It's run as it was read, and its reply is returned as it is.
  claim before check(used, work, skip) { used == context and command == :check(work, skip) }
  claim before record(used, id, work, skip) { used == context and command == :open(id, work, skip) }
  claim before extend(used, id, end, skip) { used == context and command == :extend(id, end, skip) }
  claim before close(used, id) { used == context and command == :close(id) }
  claim before show(used, id, skip) { used == context and command == :show(id, skip) }
  claim before list(used, filter, after) { used == context and command == :list(filter, after) }
  claim if succeeds {
    last check returned result
      or last record returned result
      or last extend returned result
      or last close returned result
      or last show returned result
      or last list returned result
  }

  // **Changes.** Each sort has one command that makes it, and none is discarded, since the store
  // would still report success.
  claim never uses Database.change except [record, extend, close]
  claim never uses State.record except [record]
  claim never uses State.extend except [extend]
  claim never uses State.close except [close]
  claim Tx.rollback never called and Tx.dry_run never called

  // **The reserve.** A closing or an outage may use the room that the store keeps in reserve, so a
  // full server can still take it. A job or a refusal never does.
  claim never uses Tx.allow_when_full except [use_reserve, Database.change]
  claim before use_reserve(_) {
    State.close returned :done(_)
      or (any State.record(_, _, work, _) returned _ { work.job is none })
      or any State.extend(_, _, _, _, _) returned :done(work) { work.job is none }
  }

  claim before reply.closed(_, _) { Tx.allow_when_full called }
  claim before confirm(_, _, work, _, _) { work.job is not none or Tx.allow_when_full called }

  // **What's advised on.** The site knows the work, and the open work is what's on disk.
  claim before advise(site, _, work, _) { site == context.site and site.refusal(work) is none }
  claim before State.open_permits(listed) {
    last Snapshot.read returned snapshot and identical(listed, snapshot.register.value)
  }

  // **The time.** No advice is given while the clock is behind, or for an earlier time than the
  // last.
  claim before advise(_, _, _, _) { State.check_clock returned _ }
  claim before advise(_, _, _, now) { last AdviceTime.advance returned now }
  claim before State.check_clock(_, _, last_advice) { AdviceTime.latest returned last_advice }

  match command {
    :check(work, skip) => check(context, work, skip)
    :open(id, work, skip) => record(context, id, work, skip)
    :extend(id, end, skip) => extend(context, id, end, skip)
    :close(id) => close(context, id)
    :show(id, skip) => show(context, id, skip)
    :list(filter, after) => list(context, filter, after)
  }
}

// ## CHECK

fn check(context: Context, work: Work, skip: Size) -> Text {
  // The reply is the advice on that work, against all that's open, and confirms nothing.
  claim before advise(_, open, proposal, _) {
    proposal == work and last State.open_permits returned open
  }

  claim before reply.advised(tag, advice, recorded, _) {
    tag == context.tag and last advise returned advice and recorded is none
  }

  claim if succeeds { last reply.advised returned result }

  if context.site.refusal(work) is some(refusal) { fail refusal }
  snapshot = Snapshot.read()
  if work.hours.have_ended(snapshot.reading) { fail snapshot.refusal(:hours_over) }
  (open, now) = snapshot.open_work()
  reply.advised(context.tag, advise(context.site, open, work, now), recorded: none, skip: skip)
}

// ## OPEN and OUT

fn record(context: Context, id: Name, work: Work, skip: Size) -> Text {
  // Only what was asked for is entered, under the name of the supervisor who asked, and not while
  // the clock is behind.
  claim before State.record(_, entered_id, entered, stamp) {
    entered_id == id
      and entered == work
      and stamp.by == context.supervisor
      and State.check_clock returned _
  }

  // It's saved before the register is read, so of two jobs opened at once, one sees the other.
  claim before Snapshot.read(_) { Database<State>.change returned _ }

  // The reply confirms that work, once it has been saved.
  claim before confirm(used, saved_id, saved, _, _) {
    used == context
      and saved_id == id
      and saved == work
      and State.record returned _
      and Database<State>.change returned _
  }

  claim if succeeds { last confirm returned result }

  if context.site.refusal(work) is some(refusal) { fail refusal }
  last_advice = AdviceTime.latest()
  checked_at = database.change(rules.no_caller(), (state, tx) => {
    (stamp, reading) = stamp_now(context.supervisor)
    state.check_clock(reading, last_advice)
    state.record(id, work, stamp)
    if work.job is none { use_reserve(edit tx) }
    reading
  })

  confirm(context, id, work, checked_at, skip)
}

// ## EXTEND

fn extend(context: Context, id: Name, end: Time, skip: Size) -> Text {
  // Only what was asked for is entered, under the tag and the name of the supervisor who asked.
  claim before State.extend(_, entered_id, entered_end, tag, stamp) {
    entered_id == id
      and entered_end == end
      and tag == context.tag
      and stamp.by == context.supervisor
  }

  // By then it has passed the tests of the clock and for overdue work, and has been made pending.
  claim before State.extend(_, _, _, _, _) {
    State.check_clock returned _
      and refuse_or_hold_clock(id, end, _, _) returned _
      and Pending.add(Extension { id, end }) called
  }

  // It's saved before the register is read, so that it sees work that's opened at the same time.
  claim before Snapshot.read(_) { Database<State>.change returned _ }

  // The reply confirms the work as it now is, once that has been saved.
  claim before confirm(used, saved_id, saved, _, _) {
    used == context
      and saved_id == id
      and State.extend returned :done(saved)
      and Database<State>.change returned _
  }

  claim if succeeds { last confirm returned result }

  refuse_or_hold_clock(id, end, context.tag, context.supervisor)
  ticket = Pending.add(Extension { id, end })
  last_advice = AdviceTime.latest()
  (outcome, checked_at) = database.change(rules.no_caller(), (state, tx) => {
    // A failure would undo the note of an unknown id.
    claim if State.extend returned :unknown_id { succeeds }

    (stamp, reading) = stamp_now(context.supervisor)
    state.check_clock(reading, last_advice)
    extending = state.extend(id, end, context.tag, stamp)
    if extending is :done(work) {
      if context.site.refusal(work) is some(refusal) { fail refusal }
      if work.job is none { use_reserve(edit tx) }
    }

    (extending, reading)
  })

  _ = take ticket
  :done(extended) = outcome else fail Refusal.unknown_id
  confirm(context, id, extended, checked_at, skip)
}

// Work that was overdue at the last advice has to stay so. An end that's still to come is refused,
// and one that has passed holds the clock, by moving AdviceTime up to it.
fn refuse_or_hold_clock(id: Name, end: Time, tag: Name, supervisor: Str) {
  claim if succeeds {
    last Database<State>.state returned on_disk
      and last AdviceTime.latest returned time
      and (not on_disk.would_put_on_time(id, end, time) or AdviceTime.advance(end) called)
  }

  // The time of advice is never moved past the clock.
  claim before AdviceTime.advance(time) { last Clock.now returned clock and time <= clock }

  register = database.state()
  last_advice = AdviceTime.latest()
  if not register.would_put_on_time(id, end, last_advice) { return }

  reading = Clock.now()
  register.check_clock(reading, last_advice)

  // The change would refuse a stale copy too, but by then it would have been told `overdue`, or
  // have held the clock.
  if register.has_refused_extension(id, tag, supervisor) { fail Refusal.stale_extend }
  if reading < end { fail Refusal.overdue }

  // Otherwise the clock could be set back to before that end while it's being saved.
  _ = AdviceTime.advance(end)
}

// ## CLOSE

fn close(context: Context, id: Name) -> Text {
  // Only that id is closed, under the tag and the name of the supervisor who asked.
  claim before State.close(_, entered_id, tag, stamp) {
    entered_id == id and tag == context.tag and stamp.by == context.supervisor
  }

  // Work can be closed whatever the clock reads.
  claim State.check_clock never called

  // The reply confirms the closing, once it has been saved.
  claim before reply.closed(tag, closed_id) {
    tag == context.tag
      and closed_id == id
      and State.close returned :done(_)
      and Database<State>.change returned _
  }

  claim if succeeds { last reply.closed returned result }

  outcome = database.change(rules.no_caller(), (state, tx) => {
    // A failure would undo the note of an unknown id.
    claim if State.close returned :unknown_id { succeeds }

    (stamp, _) = stamp_now(context.supervisor)
    closing = state.close(id, context.tag, stamp)
    if closing is :done(_) { use_reserve(edit tx) }
    closing
  })

  if outcome is :unknown_id { fail Refusal.unknown_id }
  reply.closed(context.tag, id)
}

// ## SHOW

fn show(context: Context, id: Name, skip: Size) -> Text {
  // Open work gets the advice on what's open under that id, against all the rest.
  claim before advise(_, others, work, _) {
    last State.open_permits returned all
      and all.any(permit => permit.id == id and permit.work == work)
      and others == all.filter(permit => permit.id != id)
  }

  claim before reply.shown(tag, permit, advice, _) {
    tag == context.tag
      and permit.id == id
      and last State.open_permits returned all
      and all.has(permit)
      and last advise returned advice
  }

  // Closed work gets the record that's on disk under that id, whatever the clock reads.
  claim before State.closed_permit(searched, _) {
    last Database<State>.state returned register and identical(searched, register.value)
  }

  claim before reply.history(tag, closed) {
    tag == context.tag
      and last State.closed_permit(_, sought) returned some(closed)
      and sought == id
  }

  claim before State.check_clock(_, _, _) { State.closed_permit returned none }
  claim if succeeds {
    last reply.shown returned result or last reply.history returned result
  }

  snapshot = Snapshot.read()
  if snapshot.register.closed_permit(id) is some(closed) {
    return reply.history(context.tag, closed)
  }

  shown = snapshot.register.open_permit(id) else fail snapshot.refusal(:unknown_id)
  if context.site.refusal(shown.work) is some(refusal) { fail snapshot.refusal(refusal) }
  (open, now) = snapshot.open_work()
  others = open.filter(permit => permit.id != id)
  reply.shown(context.tag, shown, advise(context.site, others, shown.work, now), skip)
}

// ## LIST

fn list(context: Context, filter: Filter, after: Name?) -> Text {
  // The board is drawn as was asked, from all the open work, and only if the site knows the names.
  // Its time is under the same rules as advice's.
  claim before board.draw(site, open, used_filter, sender, now) {
    site == context.site
      and used_filter == filter
      and filter.refusal(site) is none
      and sender == context.supervisor
      and last State.open_permits returned open
      and State.check_clock returned _
      and last AdviceTime.advance returned now
  }

  // The reply is the page of it that was asked for.
  claim before reply.board_page(tag, drawn, start) {
    tag == context.tag and last current_board returned drawn and start == after
  }

  claim if succeeds { last reply.board_page returned result }

  if filter.refusal(context.site) is some(refusal) { fail refusal }
  drawn = in_turn(() => current_board(context.site, filter, context.supervisor))
  reply.board_page(context.tag, drawn, after)
}

// The wait for a turn ends at the request's deadline.
fn in_turn<E>(draw: fn() -> Board fails E) -> Board {
  slots.try_run(list_limit, "lists", () => {
    slots.run_when_free("boards", () => max_boards_drawn_at_once, forever, draw)
      else fail Refusal.busy
  }) else fail Refusal.busy
}

fn current_board(site: Site, filter: Filter, supervisor: Str) -> Board {
  claim if succeeds { board.draw returned result }

  (open, now) = Snapshot.read().open_work()

  // Other requests are answered meanwhile. It has no deadline, or a site whose board takes longer
  // than that could never be shown.
  tasks.uncanceled(
    forever,
    () => cores.compute(() => board.draw(site, open, filter, supervisor, now)),
  ) else panic("with no deadline, the work is never dropped")
}

// ## What the changes share

// Advises on work that has just been saved. The clock passed its check at `checked_at`.
fn confirm(context: Context, id: Name, work: Work, checked_at: Moment, skip: Size) -> Text {
  // The reply is the advice on that work, against all the rest that's open, and confirms its id.
  claim before advise(_, others, proposal, _) {
    proposal == work
      and last State.open_permits returned all
      and others == all.filter(permit => permit.id != id)
  }

  claim before reply.advised(tag, advice, recorded, _) {
    tag == context.tag and last advise returned advice and recorded == id
  }

  claim last reply.advised returned result

  // If the clock was set back during the save, it's too late to refuse, so it isn't checked again.
  Snapshot { register, reading } = Snapshot.read(not_before: checked_at)
  others = register.open_permits().filter(permit => permit.id != id)
  advice = advise(context.site, others, work, AdviceTime.advance(reading))
  reply.advised(context.tag, advice, recorded: id, skip: skip)
}

// Returns the stamp for an entry, and the clock's exact reading. Call it inside the change, since a
// reading from before its turn could be earlier than work that went ahead of it. Nor will `tx.now`
// do, since it hides a step back of up to a minute.
fn stamp_now(supervisor: Str) -> (Stamp, Moment) {
  reading = Clock.now()
  (Stamp { by: supervisor, at: reading.round_down(1ms) }, reading)
}

// The store also makes this call itself, so the claims on `run` tell ours apart by this function.
fn use_reserve(edit tx: Tx) { tx.allow_when_full() }
