// The register of work, which is saved on disk.
import server/saved_state
import server/store
import ./names { Name }
import ./refusal { Refusal }
import ./work { Permit, Work }

// A busy platform has a few hundred permits open.
pub const max_open = 2_000

// Who made an entry in the register, and when.
pub data Stamp { by: Text, at: Moment }

data Open { work: Work, opened: Stamp }
data Closed { work: Work, opened: Stamp, closed: Stamp }

// Closed work is kept, so that a late copy of its OPEN can't bring it back, and a late copy of its
// CLOSE can't close newer work.
pub type State {
  open: store.Table<Name, Open> = store.Table(),
  closed: store.Table<Name, Closed> = store.Table(),
}

pub State is store.Tables

pub const database = saved_state.Database<State>.new()

pub State is saved_state.Stored {
  fn rules(before: State, after: State, edit tx: saved_state.Tx) {
    stays_until_closed = after.open.all_changes(before.open, (id, was, is_now) => {
      was is none or (is_now is none and after.closed.has(id))
    })

    tx.guard_rule("open work stays as it is until it's closed", stays_until_closed)

    stays_closed = after.closed.all_old_rows(before.closed, _ => false)
      and after.open.all_changes(before.open, (id, _, _) => not before.closed.has(id))
    tx.guard_rule("closed work stays closed", stays_closed)
  }
}

// In the order of their ids.
pub fn State.open_permits(self) -> List<Permit> {
  var permits = List<Permit>()
  for row in @open.all() {
    permits.push(Permit { id: row.key(), work: row.value().work })
  }

  permits
}

// A datagram may arrive twice, so recording the same work again succeeds, and changes nothing.
pub fn State.record(edit self, id: Name, work: Work, stamp: Stamp) fails Refusal {
  if @closed.has(id) { fail :id_closed }
  if @open.get(id) is some(recorded) {
    if recorded.work != work { fail :id_in_use }
    return
  }

  if @open.size() >= max_open { fail :full }
  @open.insert(id, Open { work, opened: stamp })
}

// Closing the same work again succeeds too.
pub fn State.close(edit self, id: Name, stamp: Stamp) fails Refusal {
  if @closed.has(id) { return }
  Open { work, opened } = @open.get(id) else fail :unknown_id
  @open.remove(id)
  @closed.insert(id, Closed { work, opened, closed: stamp })
}
