import ./samples { hour, welding }

const stamp = Stamp { by: "ann", at: hour(0) }

test "a full register refuses new work, until some is closed" {
  var state = State {}
  for number in 0..max_open { state.record("W-{number}", welding(8, 12), stamp) }

  expect state.record("extra", welding(8, 12), stamp) fails :full
  state.record("W-0", welding(8, 12), stamp)
  state.close("W-0", stamp)
  state.record("extra", welding(8, 12), stamp)
}
