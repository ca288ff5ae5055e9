import ./samples { hour, outage, pipe_opening, welding }

const stamp = Stamp { by: "ann", at: hour(0) }

test "a full register refuses new work, until some is closed" {
  var state = State {}
  for number in 0..max_open_for_jobs { state.record("W-{number}", welding(8, 12), stamp) }

  expect state.record("extra", welding(8, 12), stamp) fails :full
  state.record("W-0", welding(8, 12), stamp)
  expect state.close("W-0", "q", stamp) is :done(_)
  state.record("extra", welding(8, 12), stamp)
}

test "outages count toward the limit for jobs" {
  var state = State {}
  for number in 0..2_000 { state.record("X-{number}", outage(8, 12, ["FP-A"]), stamp) }

  expect state.record("W-1", welding(8, 12), stamp) fails :full
}

test "the register keeps who first opened work and who first closed it" {
  var state = State {}
  closing = Stamp { by: "bo", at: hour(2) }
  state.record("W-1", welding(8, 12), stamp)
  state.record("W-1", welding(8, 12), Stamp { by: "cy", at: hour(1) })
  expect state.close("W-1", "q", closing) is :done(_)
  expect state.close("W-1", "q", Stamp { by: "cy", at: hour(3) }) is :done(_)
  expect state.closed.get("W-1") == Closed { work: welding(8, 12), opened: stamp, closed: closing }
}

test "open work takes a later end, or the one that it has, and keeps all the rest" {
  var state = State {}
  for id in ["W-1", "W-2"] { state.record(id, welding(8, 12), stamp) }
  for _ in 0..2 {
    expect state.extend("W-1", hour(13), "q", stamp) == :done(welding(8, 13))
  }

  expect state.extend("W-1", hour(each(12, 8, 7)), "q", stamp) fails :would_shorten
  expect state.open.get("W-1") == Open { work: welding(8, 13), opened: stamp }
  expect state.open.get("W-2") == Open { work: welding(8, 12), opened: stamp }

  expect state.close("W-1", "q", stamp) is :done(_)
  expect state.extend("W-1", hour(14), "q", stamp) fails :id_closed
  expect state.extend("W-3", hour(14), "q", stamp) is :unknown_id
}

test "an unknown id is a result and a stale copy is a failure, for a CLOSE as for an EXTEND" {
  var state = State {}
  for _ in 0..2 {
    expect state.close("W-1", "q", stamp) is :unknown_id
    expect state.extend("W-1", hour(13), "q", stamp) is :unknown_id
  }

  state.record("W-1", welding(8, 12), stamp)
  expect state.close("W-1", "q", stamp) fails :stale_close
  expect state.extend("W-1", hour(13), "q", stamp) fails :stale_extend
}

// No command breaks the rules, so only the tests below would notice if one were weakened.
// They start with W-1 open, W-2 closed, and a CLOSE and an EXTEND of W-9 refused.
fn is_allowed(make_edit: fn(edit State)) -> Bool {
  var before = State {}
  before.open.put("W-1", open_row)
  before.closed.put("W-2", closed_row)
  before.refused_closes.put(refused, hour(0))
  before.refused_extensions.put(refused, hour(0))
  var after = copy before, tx = saved_state.fake_tx("", hour(0))
  make_edit(edit after)
  saved_state.run_rules(before, after, edit tx)
  tx.broken_rule is none
}

const open_row = Open { work: welding(8, 12), opened: stamp }
const closed_row = Closed { work: welding(8, 12), opened: stamp, closed: stamp }
const refused = RefusalKey { id: "W-9", by: "ann", tag: "q" }
const other_stamp = Stamp { by: "bo", at: hour(0) }

fn is_closing_allowed(id: Name, row: Closed) -> Bool {
  is_allowed(state => {
    state.open.remove("W-1")
    state.closed.put(id, row)
  })
}

test "open work can't be shortened or removed, except by closing it as it is" {
  expect is_allowed(state => state.open.put("W-3", open_row))
  expect not is_allowed(state => state.open.remove("W-1"))
  expect not is_allowed(state => state.open.put("W-1", Open { ..open_row, work: welding(8, 9) }))
  expect not is_allowed(state => state.open.put("W-1", Open { ..open_row, opened: other_stamp }))

  expect is_closing_allowed("W-1", closed_row)
  expect not is_closing_allowed("W-3", closed_row)
  expect not is_closing_allowed("W-1", Closed { ..closed_row, work: welding(8, 9) })
  expect not is_closing_allowed("W-1", Closed { ..closed_row, opened: other_stamp })
}

fn is_edit_allowed(work: Work, opened: Stamp = stamp) -> Bool {
  is_allowed(state => state.open.put("W-1", Open { work, opened }))
}

test "open work can be given a later end, but nothing else may change with it" {
  expect is_edit_allowed(welding(8, 13))
  expect not is_edit_allowed(welding(8, 13), other_stamp)
  end = each(12, 13)
  for work in [
    welding(7, end),
    welding(9, end),
    pipe_opening(8, end),
    outage(8, end, []),
    Work { ..welding(8, end), disables: ["FP-A"] },
  ] {
    expect not is_edit_allowed(work)
  }
}

test "closed work can't be edited, removed or opened again" {
  expect not is_allowed(state => state.closed.remove("W-2"))
  expect not is_allowed(state => state.closed.put("W-2", Closed {
    ..closed_row,
    closed: other_stamp,
  }))

  expect not is_allowed(state => state.open.put("W-2", open_row))
}

test "a refusal can be noted, but not forgotten" {
  expect is_allowed(
    state => state.refused_extensions.put(RefusalKey { ..refused, tag: "p" }, hour(0))
  )
  expect not is_allowed(state => state.refused_extensions.remove(refused))
  expect not is_allowed(state => state.refused_closes.remove(refused))
}

fn is_room_for(count: Int, work: Work) -> Bool {
  is_allowed(state => {
    for number in 0..count { state.open.put("N-{number}", Open { work, opened: stamp }) }
  })
}

test "no change adds a job in the room that's kept for breakdowns" {
  expect is_room_for(1_999, welding(8, 12))
  expect not is_room_for(2_000, Work { ..welding(8, 12), disables: ["FP-A"] })
  expect is_room_for(2_000, outage(8, 12, ["FP-A"]))
}

test "a job can be extended while outages are using that room" {
  expect is_allowed(state => {
    _ = state.extend("W-1", hour(13), "q", stamp) catch _ { panic("it's open") }
    row = Open { work: outage(8, 12, ["FP-A"]), opened: stamp }
    for number in 0..2_199 { state.open.put("N-{number}", row) }
  })
}
