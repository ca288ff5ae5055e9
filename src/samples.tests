// Values that the tests share.
import json
import ./geometry { Metres, Point, Wall }
import ./hours { Hours, Time }
import ./names { Name }
import ./site { Site }
import ./work { Job, Permit, Work }

pub const site_file: [u8] = embed "../site.example.json"

pub fn example_site() -> Site { json.decode_strict<Site>(site_file) }

// Their places in the example's list of decks.
pub const main_deck = 0
pub const mezzanine_deck = 1
pub const cellar_deck = 2

pub fn wall(from_x: Metres, from_y: Metres, to_x: Metres, to_y: Metres) -> Wall {
  Wall { from: Point { x: from_x, y: from_y }, to: Point { x: to_x, y: to_y } }
}

// Times are in hours since the epoch.
pub fn hour(number: Int) -> Time { Moment.epoch() + 1h * number }

pub fn during(start: Int, end: Int) -> Hours { Hours { start: hour(start), end: hour(end) } }

pub fn job_at(kind: Name, deck: Name, x: Metres, y: Metres) -> Job {
  Job { kind, deck, at: Point { x, y } }
}

pub fn welding(start: Int, end: Int) -> Work {
  Work { job: job_at("welding", "main", 20, 20), hours: during(start, end) }
}

pub fn pipe_opening(start: Int, end: Int) -> Work {
  Work { job: job_at("pipe-opening", "main", 25, 20), hours: during(start, end) }
}

pub fn maintenance(start: Int, end: Int, disables: List<Name>) -> Work {
  Work { job: job_at("maintenance", "cellar", 90, 50), hours: during(start, end), disables }
}

pub fn outage(start: Int, end: Int, disables: List<Name>) -> Work {
  Work { job: none, hours: during(start, end), disables }
}

// Gives them the ids W-0, W-1 and so on.
pub fn permits(open: [Work]) -> List<Permit> {
  List.filled_by(open.size, index => Permit { id: "W-{index}", by: "ann", work: open[index] })
}
