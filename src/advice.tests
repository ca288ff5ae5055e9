import ./samples { example_site, hour, maintenance, outage, permits, welding }

fn advice_on(proposal: Work, open: [Work], now: Int = 0) -> Advice {
  advise(example_site(), permits(open), proposal, hour(now))
}

fn short_rules(proposal: Work, open: [Work], now: Int = 0) -> List<Name> {
  advice_on(proposal, open, now).conflicts.filter_map(conflict => {
    if conflict is :shortage(shortage) { shortage.rule } else { none }
  })
}

test "a job can't take the pumps below their minimum, by itself or with others" {
  expect short_rules(maintenance(8, 12, ["FP-A"]), []) == []
  expect short_rules(maintenance(8, 12, ["FP-A", "FP-B"]), []) == ["fire-pumps"]
  expect short_rules(maintenance(8, 12, ["FP-A"]), [outage(11, 14, ["FP-B"])]) == ["fire-pumps"]
  expect short_rules(maintenance(8, 12, ["FP-A"]), [outage(12, 14, ["FP-B"])]) == []
}

test "a pump that's disabled twice is missing once" {
  expect short_rules(maintenance(8, 12, ["FP-A"]), [outage(8, 12, ["FP-A"])]) == []
}

test "outages add up only while they overlap" {
  expect short_rules(welding(8, 12), [outage(8, 10, ["FP-A"]), outage(10, 12, ["FP-B"])]) == []

  advice = advice_on(welding(8, 12), [outage(7, 11, ["FP-A"]), outage(10, 12, ["FP-B"])])
  shortage = Shortage {
    rule: "fire-pumps",
    required: 2,
    available: 1,
    at: hour(10),
    causes: ["W-0", "W-1"],
  }

  expect advice.conflicts == [:shortage(shortage)]
}

test "an overdue outage goes on" {
  open = [outage(1, 2, ["FP-B"])]
  expect short_rules(maintenance(8, 12, ["FP-A"]), open, now: 1) == []
  expect short_rules(maintenance(8, 12, ["FP-A"]), open, now: 2) == ["fire-pumps"]
}

test "a rule for welding is found in either order, and leaves other jobs alone" {
  detectors_off = maintenance(8, 12, ["GD-1", "GD-2"])
  expect short_rules(detectors_off, []) == []
  expect short_rules(detectors_off, [welding(11, 14)]) == ["gas-detection"]
  expect short_rules(welding(11, 14), [detectors_off]) == ["gas-detection"]
  expect short_rules(maintenance(8, 12, []), [detectors_off, welding(11, 14)]) == []
}
