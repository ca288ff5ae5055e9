import ./geometry { Point }
import ./hours { Hours }
import ./work { Job }

const welding = Work {
  job: Job { kind: "welding", deck: "main", at: Point { x: 20, y: 20 } },
  hours: Hours { start: Moment.epoch(), end: Moment.epoch() + 1h },
}

test "a full register refuses new work, until some is closed" {
  var state = State {}
  for number in 0..max_open { state.record("W-{number}", welding) }

  expect state.record("extra", welding) fails :full
  state.record("W-0", welding)
  state.close("W-0", Moment.epoch())
  state.record("extra", welding)
}
