// What a supervisor proposes or records.
import ./geometry { Point }
import ./hours { Hours }
import ./names { Name }

pub data Job { kind: Name, deck: Name, at: Point }

// With no job, it's just equipment that's out of service, as after a breakdown.
pub data Work { job: Job?, hours: Hours, disables: List<Name> = [] }

// The units may be listed in another order, or more than once.
pub fn Work.is_same_as(self, other: Work) -> Bool {
  claim result
    == (@job == other.job
      and @hours == other.hours
      and every unit: Name { @disables.has(unit) == other.disables.has(unit) })

  @job == other.job and @hours == other.hours and Set.of(@disables) == Set.of(other.disables)
}

// Whether it differs at most by ending later.
pub fn Work.extends(self, earlier: Work) -> Bool {
  @job == earlier.job
    and @disables == earlier.disables
    and @hours.start == earlier.hours.start
    and @hours.end >= earlier.hours.end
}

// Work that has been recorded. `by` is the supervisor who first opened it.
pub data Permit { id: Name, by: Text, work: Work }

pub spec fn has_distinct_ids(permits: [Permit]) -> Bool {
  every a in permits {
    every b in permits { a.id != b.id or a == b }
  }
}

pub data ClosedPermit { permit: Permit, opened_at: Moment, closed_at: Moment, closed_by: Text }
