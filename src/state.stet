// The register of work, which is saved on disk.
import server/saved_state
import server/store
import ./names { Name }
import ./refusal { Refusal }
import ./work { Work }

// A busy platform has a few hundred permits open.
pub const max_open = 2_000

pub type State { open: store.Table<Name, Work> = store.Table() }

pub State is store.Tables

pub const database = saved_state.Database<State>.new()

pub State is saved_state.Stored {
  fn rules(before: State, after: State, edit tx: saved_state.Tx) {
    tx.guard_rule("open work never changes", after.open.all_old_rows(before.open, _ => false))
  }
}

// A datagram may arrive twice, so recording the same work again succeeds, and changes nothing.
pub fn State.record(edit self, id: Name, work: Work) fails Refusal {
  if @open.get(id) is some(recorded) {
    if recorded != work { fail :id_in_use }
    return
  }

  if @open.size() >= max_open { fail :full }
  @open.insert(id, work)
}
