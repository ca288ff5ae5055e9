// Whether work is overdue goes by the server's clock, which can be set back.
import ./names { Name }

// The log cuts off a value at 1,000 bytes.
const ids_per_log_line = 25

// The time of the latest advice since the server started.
pub shared port AdviceTime = Ratchet { latest, advance }

pub type Ratchet { time: Moment = Moment.epoch() }
  // **Time doesn't go back.**
  claim every method { @time >= old @time }

pub fn Ratchet.new() -> Ratchet { Ratchet {} }

fn Ratchet.latest(self) -> Moment { @time }

// Returns the time to give advice for, which is the clock's unless earlier advice had a later one.
fn Ratchet.advance(edit self, reading: Moment) -> Moment {
  claim result == @time and result >= reading and (result == reading or result == old @time)

  @time = max(@time, reading)
  @time
}

// `held_by` is the open work that was recorded later than the clock reads.
pub data ClockBehind { reading: Moment, must_reach: Moment, held_by: List<Name> }

pub fn ClockBehind.log(self) {
  Log.line("the clock is behind: it reads {@reading}, and must reach {@must_reach}")
  for ids in @held_by.chunks(ids_per_log_line) {
    Log.line("this open work was recorded later than the clock reads: {ids.join(" ")}")
  }
}
