// What a supervisor proposes or records.
import ./geometry { Point }
import ./hours { Hours }
import ./names { Name }

pub data Job { kind: Name, deck: Name, at: Point }

pub data Work { job: Job, hours: Hours }

// Work that has been recorded, and not yet closed.
pub data Permit { id: Name, work: Work }
