// The register and the clock at one moment, which is what advice or a board is made from.
import server/saved_state { Database }
import ./pending { Pending }
import ./refusal { Refusal }
import ./state { State, database }
import ./timekeeping { AdviceTime }
import ./work { Permit }

// Use one before the next wait. Once AdviceTime has been advanced, no later extension can put work
// that's overdue in it back on time.
pub data Snapshot { register: Frozen<State>, reading: Moment }

// Takes what's on disk and what the clock reads. If that would call work overdue which a pending
// extension may put on time, it waits to see.
pub fn Snapshot.read(not_before: Moment = Moment.epoch()) -> Snapshot {
  claim last Database<State>.state returned on_disk and identical(result.register, on_disk)
  claim last Pending.list returned extensions
    and last AdviceTime.latest returned time
    and every it in extensions {
      not result.register.would_put_on_time(it.id, it.end, max(result.reading, time))
    }

  loop {
    register = database.state()
    reading = max(Clock.now(), not_before)
    now = max(reading, AdviceTime.latest())
    in_doubt = Pending.list().first_where(it => register.would_put_on_time(it.id, it.end, now))
    pending.wait_for(in_doubt else return Snapshot { register, reading })
  }
}

// Returns all the open work, and the time to answer for, which holds the clock from then on. It
// fails if the clock is behind.
pub fn Snapshot.open_work(self) -> (List<Permit>, Moment) {
  @check_clock()
  (@register.open_permits(), AdviceTime.advance(@reading))
}

// Returns a refusal that was found in the snapshot, or fails if the clock is behind, since that
// comes first. Neither holds the clock.
pub fn Snapshot.refusal(self, reason: Refusal) -> Refusal {
  @check_clock()
  reason
}

fn Snapshot.check_clock(self) { @register.check_clock(@reading, AdviceTime.latest()) }
