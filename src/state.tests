import ./geometry { Point }
import ./hours { Hours }
import ./work { Job }

const stamp = Stamp { by: "ann", at: Moment.epoch() }

const welding = Work {
  job: Job { kind: "welding", deck: "main", at: Point { x: 20, y: 20 } },
  hours: Hours { start: Moment.epoch(), end: Moment.epoch() + 1h },
}

test "a full register refuses new work, until some is closed" {
  var state = State {}
  for number in 0..max_open { state.record("W-{number}", welding, stamp) }

  expect state.record("extra", welding, stamp) fails :full
  state.record("W-0", welding, stamp)
  state.close("W-0", stamp)
  state.record("extra", welding, stamp)
}
