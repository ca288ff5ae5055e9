// What a supervisor proposes or records.
import ./geometry { Point }
import ./hours { Hours }
import ./names { Name }

pub data Job { kind: Name, deck: Name, at: Point }

// With no job, it's just equipment that's out of service, as after a breakdown.
pub data Work { job: Job?, hours: Hours, disables: List<Name> = [] }

// It's the same job in the same hours, and any unit that one takes out of service, the other does.
pub spec fn Work.means_the_same_as(self, other: Work) -> Bool {
  @job == other.job
    and @hours == other.hours
    and every unit: Name { @disables.has(unit) == other.disables.has(unit) }
}

// Work that has been recorded, and not yet closed.
pub data Permit { id: Name, work: Work }
