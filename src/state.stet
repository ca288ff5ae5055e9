// The register of work, which is saved on disk.
import server/saved_state
import server/store
import ./hours { Hours, Time }
import ./names { Name }
import ./refusal { Refusal }
import ./timekeeping { ClockBehind }
import ./work { ClosedPermit, Permit, Work }

// New work is refused once this many permits of either sort are open. A busy platform has a few
// hundred. `State.rules` and the claim on `State.record` repeat these as bare numbers on purpose,
// so that a slip here fails their proofs. A check that read these constants would follow the slip.
const max_open_for_jobs = 2_000
const max_open_for_outages = 2_200

// Who made an entry in the register, and when.
pub data Stamp { by: Text, at: Moment }

data Open { work: Work, opened: Stamp }
data Closed { work: Work, opened: Stamp, closed: Stamp }

fn Open.extends(self, earlier: Open) -> Bool {
  @work.extends(earlier.work) and @opened == earlier.opened
}

fn Closed.came_from(self, open: Open) -> Bool { @work == open.work and @opened == open.opened }

// Each question has a new tag, so two CLOSEs or two EXTENDs that agree on all of these are copies.
data RefusalKey is Ordered { id: Name, by: Text, tag: Name }

// Closed work is kept, so that a late copy of its OPEN can't bring it back, and a late copy of its
// CLOSE can't close newer work. A CLOSE or an EXTEND that came before its id was used is kept too,
// so that its copies do nothing.
pub type State {
  open: store.Table<Name, Open> = store.Table(),
  closed: store.Table<Name, Closed> = store.Table(),
  refused_closes: store.Table<RefusalKey, Moment> = store.Table(),
  refused_extensions: store.Table<RefusalKey, Moment> = store.Table(),
}

pub State is store.Tables

pub const database = saved_state.Database<State>.new()

pub State is saved_state.Stored {
  fn rules(before: State, after: State, edit tx: saved_state.Tx) {
    stays_until_closed = after.open.all_changes(before.open, (id, was, is_now) => {
      was is not some(open)
        or (is_now is some(extended) and extended.extends(open))
        or (is_now is none and after.closed.get(id) is some(closed) and closed.came_from(open))
    })

    kept_open = tx.keeps_rule("open work can only be extended or closed", stays_until_closed)
    proved require kept_open

    stays_closed = after.closed.all_old_rows(before.closed, _ => false)
      and after.open.all_changes(before.open, (id, _, _) => not before.closed.has(id))
    kept_closed = tx.keeps_rule("closed work stays closed", stays_closed)
    proved require kept_closed

    // This doesn't use `max_open_for_jobs`, since it's the check on that.
    leaves_room = after.open.size() <= 2_000
      or after.open.all_changes(before.open, (_, was, is_now) => {
        was is not none or is_now?.work.job is none
      })

    kept_room = tx.keeps_rule("jobs leave the room that's kept for breakdowns", leaves_room)
    proved require kept_room

    stays_refused = after.refused_closes.all_old_rows(before.refused_closes, _ => false)
      and after.refused_extensions.all_old_rows(before.refused_extensions, _ => false)
    kept_refusals = tx.keeps_rule("a refusal is never forgotten", stays_refused)
    proved require kept_refusals
  }
}

// In the order of their ids.
pub fn State.open_permits(self) -> List<Permit> {
  // It has all the open work, once each, and nothing else.
  claim result.size == @open.size()
  claim every permit in result { @has_open(permit) }
  claim every id: Name {
    @open.row(id) is none or result.any(permit => permit.id == id)
  }

  var permits = List<Permit>()
  for row in @open.all() {
    // The three claims above hold of the rows so far.
    invariant permits.size + _rest.rows_left().size() == @open.size()
    invariant every permit in permits { @has_open(permit) }
    invariant every id: Name {
      @open.row(id) is none or _rest.rows_left().has(id) or permits.any(permit => permit.id == id)
    }

    Open { work, opened } = row.value()
    permits.push(Permit { id: row.key(), by: opened.by, work })
  }

  permits
}

spec fn State.has_open(self, permit: Permit) -> Bool {
  @open.row(permit.id) is some(row) and row.work == permit.work and row.opened.by == permit.by
}

pub fn State.open_permit(self, id: Name) -> Permit? {
  claim result == @open.row(id).map(row => Permit { id, by: row.opened.by, work: row.work })

  Open { work, opened } = try @open.get(id)
  Permit { id, by: opened.by, work }
}

pub fn State.closed_permit(self, id: Name) -> ClosedPermit? {
  claim result == @closed.row(id).map(row => ClosedPermit {
    permit: Permit { id, by: row.opened.by, work: row.work },
    opened_at: row.opened.at,
    closed_at: row.closed.at,
    closed_by: row.closed.by,
  })

  Closed { work, opened, closed } = try @closed.get(id)
  permit = Permit { id, by: opened.by, work }
  ClosedPermit { permit, opened_at: opened.at, closed_at: closed.at, closed_by: closed.by }
}

// Whether the work under that id is overdue at `now`, but wouldn't be if it had that end.
pub fn State.would_put_on_time(self, id: Name, end: Time, now: Moment) -> Bool {
  claim result == (@open.row(id) is some(row) and row.work.hours.end <= now < end)

  @open.get(id) is some(open) and open.work.hours.have_ended(now) and now < end
}

// AS-OF shows whole seconds, so the clock only has to reach the second of the last advice.
pub fn State.check_clock(self, reading: Moment, last_advice: Moment) fails ClockBehind {
  // **A clock that's behind.** It's refused just if it reads earlier than the last AS-OF, or than
  // the recording of any open work.
  claim succeeds
    == (reading >= last_advice.round_down(1s)
      and every id: Name { @open.row(id) is not some(row) or reading >= row.opened.at })

  var must_reach = last_advice.round_down(1s), held_by = List<Name>()
  for row in @open.all() {
    recorded_at = row.read(open => open.opened.at)
    must_reach = max(must_reach, recorded_at)
    if reading < recorded_at { held_by.push(row.key()) }
  }

  if reading < must_reach { fail ClockBehind { reading, must_reach, held_by } }
}

// A datagram may arrive twice, so recording the same work again succeeds, and changes nothing.
pub fn State.record(edit self, id: Name, work: Work, stamp: Stamp) fails Refusal {
  // **Recording.** It takes a repeat, and any new id while there's room, of which outages have
  // more. The limits are spelled out, so that this checks the constants too.
  claim succeeds
    == (@closed.row(id) is none and match (old @open).row(id) {
      some(earlier) => earlier.work.is_same_as(work)
      none => (old @open).size() < if work.job is none { 2_200 } else { 2_000 }
    })

  // The work is then open as it was first sent, under that stamp, and nothing else has changed.
  claim if succeeds {
    @open.row(id) is some(row)
      and row.work == ((old @open).row(id)?.work else work)
      and row.opened == ((old @open).row(id)?.opened else stamp)
  }

  claim @open.differs_only_at(old @open, id) and identical(@closed, old @closed)

  if @closed.has(id) { fail :id_closed }
  if @open.get(id) is some(recorded) {
    if not recorded.work.is_same_as(work) { fail :id_in_use }
    return
  }

  max_open = if work.job is none { max_open_for_outages } else { max_open_for_jobs }
  if @open.size() >= max_open { fail :full }
  @open.insert(id, Open { work, opened: stamp })
}

pub fn State.has_refused_extension(self, id: Name, tag: Name, by: Str) -> Bool {
  @refused_extensions.has(RefusalKey { id, by, tag })
}

// How an EXTEND or a CLOSE ends, unless it fails. An unknown id has to be remembered, and the store
// undoes a change that fails, so that refusal alone is a result.
pub type Outcome<T> = done(T) | unknown_id

// Returns the work as it now is. Giving it the end that it has succeeds, and changes nothing.
pub fn State.extend(edit self, id: Name, end: Time, tag: Name, stamp: Stamp) -> Outcome<Work>
    fails Refusal {
  // **Extending.** Any open work takes any end that isn't earlier, however full the register is,
  // except from a copy of a request that was refused.
  spec asked = RefusalKey { id, by: stamp.by, tag }
  claim (succeeds and result is :done(_))
    == (@closed.row(id) is none
      and (old @refused_extensions).row(asked) is none
      and (old @open).row(id) is some(was)
      and was.work.hours.end <= end)

  // The work then has that end, and nothing else has changed.
  claim if succeeds and result is :done(extended) {
    (old @open).row(id) is some(was)
      and extended == Work { ..was.work, hours: Hours { start: was.work.hours.start, end } }
      and @open.row(id) == Open { work: extended, opened: was.opened }
      and identical(@refused_extensions, old @refused_extensions)
  }

  claim if fails { identical(self, old self) }
  claim @open.differs_only_at(old @open, id)
  claim identical(@closed, old @closed) and identical(@refused_closes, old @refused_closes)

  // **Late copies.** A request for an unknown id changes no work, and it alone is noted.
  claim (succeeds and result is :unknown_id)
    == (@closed.row(id) is none and (old @open).row(id) is none)
  claim if succeeds and result is :unknown_id {
    identical(@open, old @open)
      and @refused_extensions.row(asked) is not none
      and @refused_extensions.differs_only_at(old @refused_extensions, asked)
  }

  if @closed.has(id) { fail :id_closed }
  key = RefusalKey { id, by: stamp.by, tag }
  is_copy = @refused_extensions.has(key)
  Open { work, opened } = @open.get(id) else {
    if not is_copy { @refused_extensions.insert(key, stamp.at) }
    return :unknown_id
  }

  if is_copy { fail :stale_extend }
  if end < work.hours.end { fail :would_shorten }
  extended = Work { ..work, hours: Hours { start: work.hours.start, end } }
  if end > work.hours.end { @open.put(id, Open { work: extended, opened }) }
  :done(extended)
}

// Closing the same work again succeeds, and changes nothing.
pub fn State.close(edit self, id: Name, tag: Name, stamp: Stamp) -> Outcome<()> fails Refusal {
  // **Closing.** Any work that was ever recorded can be closed, except by a copy of a request that
  // was refused. No other work changes.
  spec asked = RefusalKey { id, by: stamp.by, tag }
  claim (succeeds and result is :done(_))
    == ((old @closed).row(id) is not none
      or ((old @open).row(id) is not none and (old @refused_closes).row(asked) is none))
  claim @open.differs_only_at(old @open, id) and @closed.differs_only_at(old @closed, id)
  claim if fails { identical(self, old self) }

  // The record keeps the work, who opened it, and who closed it first.
  claim if (old @closed).row(id) is not none {
    identical(self, old self)
  } else if succeeds and result is :done(_) and (old @open).row(id) is some(was) {
    @open.row(id) is none
      and @closed.row(id) == Closed { work: was.work, opened: was.opened, closed: stamp }
  }

  // **Late copies.** A request for an unknown id changes no work, and it alone is noted.
  claim (succeeds and result is :unknown_id)
    == ((old @closed).row(id) is none and (old @open).row(id) is none)
  claim if succeeds and result is :unknown_id {
    identical(@open, old @open)
      and identical(@closed, old @closed)
      and @refused_closes.row(asked) is not none
      and @refused_closes.differs_only_at(old @refused_closes, asked)
  }

  if @closed.has(id) { return :done(()) }
  key = RefusalKey { id, by: stamp.by, tag }
  is_copy = @refused_closes.has(key)
  Open { work, opened } = @open.get(id) else {
    if not is_copy { @refused_closes.insert(key, stamp.at) }
    return :unknown_id
  }

  if is_copy { fail :stale_close }
  @open.remove(id)
  @closed.insert(id, Closed { work, opened, closed: stamp })
  :done(())
}
