import ./site { ClashRule }
import ./samples { during, example_site, hour, maintenance, outage, permits, pipe_opening, welding }

fn advice_on(proposal: Work, open: [Work], now: Int = 0) -> Advice {
  advise(example_site(), permits(open), proposal, hour(now))
}

fn short_rules(proposal: Work, open: [Work], now: Int = 0) -> List<Name> {
  advice_on(proposal, open, now).conflicts.filter_map(conflict => {
    if conflict is :shortage(shortage) { shortage.rule } else { none }
  })
}

test "a job can't take the pumps below their minimum, by itself or with others" {
  expect short_rules(maintenance(8, 12, ["FP-A"]), []) == []
  expect short_rules(maintenance(8, 12, ["FP-A", "FP-B"]), []) == ["fire-pumps"]
  expect short_rules(maintenance(8, 12, ["FP-A"]), [outage(11, 14, ["FP-B"])]) == ["fire-pumps"]
  expect short_rules(maintenance(8, 12, ["FP-A"]), [outage(12, 14, ["FP-B"])]) == []
}

test "a pump that's disabled twice is missing once" {
  expect short_rules(maintenance(8, 12, ["FP-A"]), [outage(8, 12, ["FP-A"])]) == []
}

test "outages add up only while they overlap" {
  expect short_rules(welding(8, 12), [outage(8, 10, ["FP-A"]), outage(10, 12, ["FP-B"])]) == []

  advice = advice_on(welding(8, 12), [outage(7, 11, ["FP-A"]), outage(10, 12, ["FP-B"])])
  shortage = Shortage {
    rule: "fire-pumps",
    required: 2,
    available: 1,
    at: hour(10),
    causes: ["W-0", "W-1"],
  }

  expect advice.conflicts == [:shortage(shortage)]
}

test "an overdue outage goes on" {
  open = [outage(1, 2, ["FP-B"])]
  expect short_rules(maintenance(8, 12, ["FP-A"]), open, now: 1) == []
  expect short_rules(maintenance(8, 12, ["FP-A"]), open, now: 2) == ["fire-pumps"]
}

test "a rule for welding is found in either order, and leaves other jobs alone" {
  detectors_off = maintenance(8, 12, ["GD-1", "GD-2"])
  expect short_rules(detectors_off, []) == []
  expect short_rules(detectors_off, [welding(11, 14)]) == ["gas-detection"]
  expect short_rules(welding(11, 14), [detectors_off]) == ["gas-detection"]
  expect short_rules(maintenance(8, 12, []), [detectors_off, welding(11, 14)]) == []
}

test "a job that's clear is offered its own hours" {
  expect advice_on(welding(8, 12), [pipe_opening(12, 14)], now: 9).window == during(8, 12)
}

test "the window is the first gap that's long enough, among jobs and outages in any order" {
  open = [
    pipe_opening(24, 30),
    outage(14, 20, ["FP-A", "FP-B"]),
    pipe_opening(6, 11),
    pipe_opening(7, 9),
  ]
  expect advice_on(welding(8, 11), open).window == during(11, 14)
  expect advice_on(welding(8, 12), open).window == during(20, 24)
  expect advice_on(welding(8, 13), open).window == during(30, 35)
}

test "there's no window behind overdue work, or for a job that breaks a rule by itself" {
  expect advice_on(welding(8, 12), [pipe_opening(1, 2)], now: 2).window is none
  expect advice_on(maintenance(8, 12, ["FP-A", "FP-B"]), []).window is none
}

test "work that's recorded after its hours is offered a window from now" {
  advice = advice_on(welding(1, 3), [pipe_opening(6, 9)], now: 5)
  expect advice.conflicts.size == 1 and advice.window == during(9, 11)
}

test "a window can't go past the year 9999" {
  last_hour = 70_389_527
  expect advice_on(welding(8, 12), [pipe_opening(0, last_hour - 4)]).window
    == during(last_hour - 4, last_hour)
  expect advice_on(welding(8, 12), [pipe_opening(0, last_hour - 3)]).window is none
}

fn counts_of(work: [Work], site: Site = example_site()) -> List<Int> {
  open = permits(work)
  count_conflicts(site, open, open, hour(0))
}

test "a rule for welding counts against the weld and the outages that meet it, and nothing else" {
  open = [
    welding(8, 12),
    outage(8, 16, ["GD-1"]),
    outage(11, 14, ["GD-2"]),
    outage(12, 16, ["GD-2"]),
    maintenance(8, 12, []),
  ]
  expect counts_of(open) == [1, 1, 1, 0, 0]
}

test "under a rule that keeps one kind of job apart, a permit isn't counted against itself" {
  rule = ClashRule { name: "crowding", between: ["welding", "welding"], distance: 5 }
  site = Site { ..example_site(), clash_rules: [rule] }
  expect counts_of([welding(8, 12), welding(8, 12), welding(12, 13)], site) == [1, 1, 0]
}
