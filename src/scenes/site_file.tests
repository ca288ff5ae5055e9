// Which site files the server starts on.
import server/scenarios { checkpoint, send_sigterm, start, write_file }
import ../geometry { Area, Metres }
import ../names { Name }
import ../samples { example_site, main_deck, mezzanine_deck, site_file, wall }
import ../site { EquipmentRule, Site }
import ./harness {
  as_of, ask, expect_site_is_refused, morning, pipe_opening, restart_on, send, welding,
  window_at_noon, with_server,
}

with scenarios

// ## Slips in the file

// This edits the file's text, since most of these slips can't be written as a Site.
test "the server won't start on a site file with a slip that could switch off a rule" {
  (right, wrong) = each(
    (`["welding", "pipe-opening"]`, `["welding", "pipe-openin"]`),
    (`"distance": 15`, `"distance": -15`),
    (`"distance": 15`, `"distance": 15, "distance": 1`),
    (`"height": 4`, `"heigth": 4`),
    (`"gratings": [{`, `"grating": [{`),
    (`"west": 18, "east": 24`, `"west": 24, "east": 18`),
    (`"equipment_rules": [`, `"clash_rules": [], "equipment_rules": [`),
  )
  with_server(() => {
    send_sigterm()
    write_file("site.json", site_file.replace(right, wrong))
    since = checkpoint()
    start([])
    expect since.exit_codes() == [2]
  })
}

test "the server won't start on a grating that's off its deck, but one may overhang" {
  (west, east, is_on_deck): (Metres, Metres, Bool) =
    each((180, 240, false), (100, 104, false), (98, 104, true))
  var site = example_site()
  site.decks[main_deck].gratings = [Area { west, east, south: 18, north: 24 }]
  with_server(() => {
    if is_on_deck {
      restart_on(site)
      expect send("CHECK {welding} {morning}").starts_with("CLEAR q\n")
    } else {
      expect_site_is_refused(site, logged: ["the deck main "])
    }
  })
}

test "the server won't start on a wall that runs off its own deck, and names the deck" {
  (deck, mistyped) = each(
    (main_deck, wall(60, -50, 60, 50)),
    (main_deck, wall(60, 0, 60, 60.01)),
    (mezzanine_deck, wall(40, 30, 70, 30)),
  )
  var site = example_site()
  site.decks[deck].walls = [mistyped]
  with_server(() => {
    expect_site_is_refused(site, logged: ["the deck {site.decks[deck].name} "])
  })
}

fn site_with_hot_work_rule(first_unit: Name) -> Site {
  var site = example_site()
  site.equipment_rules.insert(0, EquipmentRule {
    name: "hot-work-pumps",
    units: [first_unit, "FP-B", "FP-C"],
    min_available: 3,
    during: ["welding"],
  })

  site
}

test "the server won't start on a rule whose unit is misspelled" {
  with_server(() => {
    expect_site_is_refused(site_with_hot_work_rule("FPA"), logged: ["hot-work-pumps", "FPA"])

    restart_on(site_with_hot_work_rule("FP-A"))
    _ = send("OUT id=X-1 disables=FP-A {morning}")
    shortage = "SHORT hot-work-pumps available=2 required=3 from=2030-05-01T08:00:00Z with=X-1"
    expect ask("CHECK {welding} {morning}")
      == ["CONFLICTS q 1", as_of("07:00"), window_at_noon, shortage]
  })
}

// ## A site that changes under open work

test "the server won't start on a site that would hide open work" {
  var site = example_site()
  site.decks[main_deck].name = "upper"
  with_server(() => {
    _ = send("OPEN id=W-1 {welding} {morning}")
    expect_site_is_refused(site, logged: ["W-1"])
  })
}

test "the server checks all the open work against a new site, and none of the closed" {
  var without_detector = example_site()
  without_detector.equipment = ["FP-A", "FP-B", "FP-C", "GD-1", "GD-3"]
  without_detector.equipment_rules[1].units = ["GD-1", "GD-3"]
  with_server(() => {
    _ = send("OPEN id=W-1 {welding} {morning}")
    _ = send("OUT id=X-1 disables=GD-2 {morning}")
    expect_site_is_refused(without_detector, logged: ["X-1"])

    restart_on(example_site())
    _ = send("CLOSE id=X-1")
    restart_on(without_detector)
    expect send("CHECK {pipe_opening} {morning}").starts_with("CONFLICTS q 1\n")
  })
}
