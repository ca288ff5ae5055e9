// The extensions that are on their way to the disk, which advice can't see yet.
import tasks
import ./hours { Time }
import ./names { Name }

const one_has_ended = tasks.Notify.new()

pub data Extension { id: Name, end: Time }

pub shared port Pending = Extensions { add, remove, list }

pub type Extensions { by_number: Map<Int, Extension> = Map(), added: Int = 0 }

pub fn Extensions.new() -> Extensions { Extensions {} }

// The extension is pending until this is dropped, however its request ends.
pub unique type Ticket { number: Int } cleanup Pending.remove(number)

fn Extensions.add(edit self, extension: Extension) -> Ticket {
  @added += 1
  @by_number[@added] = extension
  Ticket { number: @added }
}

fn Extensions.remove(edit self, number: Int) {
  _ = @by_number.swap_remove(number)
  one_has_ended.wake_all()
}

fn Extensions.list(self) -> List<Extension> { @by_number.values() }

// Returns once it has been saved or has failed. Like a sync, that can outlast a request's deadline.
pub fn wait_for(extension: Extension) {
  _ = tasks.uncanceled(
    forever,
    () => one_has_ended.wait_until(() => not Pending.list().has(extension)),
  )
}
