import ./geometry { Point }
import ./samples { example_site, job_at, welding }

test "a job has to be of a known kind, and on a known deck" {
  site = example_site()
  refusals = [
    job_at("welding", "main", 100, 0),
    job_at("Welding", "main", 20, 20),
    job_at("welding", "attic", 20, 20),
    job_at("welding", "main", 100.01, 20),
  ].map(job => site.refusal(Work { ..welding(8, 12), job }))
  expect refusals == [none, :unknown_kind, :unknown_deck, :off_deck]
}

test "two decks can't share a name" {
  var site = example_site()
  expect site.mistake() is none
  site.decks[1].name = "main"
  expect site.mistake() == "two decks are named main"
}

test "a rule with a misspelled kind is a mistake" {
  var site = example_site()
  site.clash_rules[0].between[1] = "pipe-openin"
  expect site.mistake() == "the rule sparks names the unknown kind pipe-openin"
}

test "equipment has to be known" {
  work = Work { ..welding(8, 12), disables: ["FP-A", "FP-Z"] }
  expect example_site().refusal(work) == :unknown_equipment("FP-Z")
}

test "an equipment rule that can't do its job is a mistake" {
  rule = example_site().equipment_rules[0]
  mistakes = [
    EquipmentRule { ..rule, units: ["FP-A", "FP-A"] },
    EquipmentRule { ..rule, min_available: 4 },
    EquipmentRule { ..rule, during: ["weld"] },
    EquipmentRule { ..rule, during: [] },
  ].filter_map(changed => Site { ..example_site(), equipment_rules: [changed] }.mistake())
  expect mistakes == [
    "the rule fire-pumps counts FP-A twice",
    "the rule fire-pumps can never be met",
    "the rule fire-pumps names the unknown kind weld",
    "the rule fire-pumps would never apply",
  ]
}

test "a grating has to be on its own deck, and not just on another" {
  var site = example_site()
  site.decks[1].gratings = site.decks[0].gratings
  expect site.mistake() == "the deck mezzanine has a grating that shares no area with it"
}

test "either end of a wall may be on any edge of its deck, but not a centimetre past it" {
  (on_edge, past_edge) = each(
    (Point { x: 50, y: 30 }, Point { x: 49.99, y: 30 }),
    (Point { x: 100, y: 30 }, Point { x: 100.01, y: 30 }),
    (Point { x: 70, y: 0 }, Point { x: 70, y: -0.01 }),
    (Point { x: 70, y: 60 }, Point { x: 70, y: 60.01 }),
  )
  inside = Point { x: 75, y: 35 }
  var site = example_site()
  site.decks[1].walls = [Wall { from: inside, to: on_edge }, Wall { from: on_edge, to: inside }]
  expect site.mistake() is none

  site.decks[1].walls.push(
    each(Wall { from: inside, to: past_edge }, Wall { from: past_edge, to: inside })
  )
  expect site.mistake() == "the deck mezzanine has a wall with an end outside its area"
}

test "whichever unit of whichever rule is mistyped, the mistake names both" (typo: Name) {
  var site = example_site()
  if site.equipment_rules.any(rule => rule.units.has(typo)) { return }
  edit rule = site.equipment_rules[each(0..site.equipment_rules.size)]
  rule.units[each(0..rule.units.size)] = typo
  expected = "the rule {rule.name} names {typo}, which isn't in the equipment list"
  expect site.mistake() == expected
}

test "the equipment list is optional, and changes nothing but the check of the rules" {
  var site = example_site()
  site.equipment = none
  expect site.mistake() is none

  site.equipment = []
  expect site.mistake() == "the rule fire-pumps names FP-A, which isn't in the equipment list"

  site.equipment = ["FP-A", "FP-A", "FP-B", "FP-C", "FP-Z", "GD-1", "GD-2"]
  expect site.mistake() is none
  expect site.refusal(Work { ..welding(8, 12), disables: ["FP-Z"] }) == :unknown_equipment("FP-Z")
}
