// Values that the tests share.
import json
import ./geometry { Metres, Point }
import ./hours { Hours, Time }
import ./names { Name }
import ./site { Site }
import ./work { Job, Work }

pub const site_file: [u8] = embed "../site.example.json"

pub fn example_site() -> Site { json.decode_strict<Site>(site_file) }

// Times are in hours since the epoch.
pub fn hour(number: Int) -> Time { Moment.epoch() + 1h * number }

pub fn during(start: Int, end: Int) -> Hours { Hours { start: hour(start), end: hour(end) } }

pub fn job_at(kind: Name, deck: Name, x: Metres, y: Metres) -> Job {
  Job { kind, deck, at: Point { x, y } }
}

pub fn welding(start: Int, end: Int) -> Work {
  Work { job: job_at("welding", "main", 20, 20), hours: during(start, end) }
}
