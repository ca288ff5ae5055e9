// What a supervisor proposes or records.
import ./geometry { Point }
import ./hours { Hours }
import ./names { Name }

pub data Job { kind: Name, deck: Name, at: Point }

// With no job, it's just equipment that's out of service, as after a breakdown.
pub data Work { job: Job?, hours: Hours, disables: List<Name> = [] }

// Work that has been recorded, and not yet closed.
pub data Permit { id: Name, work: Work }
