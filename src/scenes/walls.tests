// The ways past a wall: around its ends, and through gratings under it or over it.
import server/scenarios
import ../geometry { Area }
import ../samples { cellar_deck, example_site, main_deck, mezzanine_deck, wall }
import ../site { Site }
import ./harness { as_of, ask, morning, send, window_at_noon, with_site }

with scenarios

// Welding at one place and a pipe opening at the other are tried in both orders, and then together.
fn expect_sparks(site: Site, weld_at: Str, pipe_at: Str, is_clash: Bool) {
  weld = "kind=welding {weld_at} {morning}"
  pipe = "kind=pipe-opening {pipe_at} {morning}"
  (opened, checked) = each((weld, pipe), (pipe, weld))
  with_site(site, () => {
    expect ask("OPEN id=W-1 {opened}")[0] == "CLEAR q"
    reply = ask("CHECK {checked}")
    if is_clash {
      expect reply[0] == "CONFLICTS q 1" and reply.size == 4
      expect reply[2] == "WINDOW from=2030-05-01T12:00:00Z to=2030-05-01T16:00:00Z"
      expect reply[3].starts_with("CLASH W-1 rule=sparks ")
    } else {
      expect reply[0] == "CLEAR q"
    }

    _ = ask("OPEN id=W-2 {checked}")
    expect ask("LIST")[0] == "BOARD q 2 overdue=0 in-conflict={if is_clash { 2 } else { 0 }}"
  })
}

// ## Ends

test "a wall may end on its deck's edge, and a hazard gets around it there" {
  var site = example_site()
  site.decks[main_deck].walls = [wall(60, 0, 60, 60)]
  expect_sparks(site, "deck=main at=59,1", "deck=main at=61,1", is_clash: true)
}

// ## Gratings underfoot

// The wall on main runs north at x = 60.
test "a wall doesn't shield jobs that have grating within reach on both sides of it" {
  across = Area { west: 56, east: 64, south: 20, north: 26 }
  (gratings, is_clash): (List<Area>, Bool) = each(
    ([across], true),
    ([Area { ..across, east: 60 }, Area { ..across, west: 60 }], true),
    ([Area { ..across, east: 60 }], false),
    ([Area { ..across, south: 38, north: 44 }], true),
    ([Area { ..across, south: 38.01, north: 44 }], false),
  )
  var site = example_site()
  site.decks[main_deck].gratings += gratings
  weld = "kind=welding deck=main at=59.00,23.00 {morning}"
  pipe = "kind=pipe-opening deck=main at=61.00,23.00 {morning}"
  (opened, checked) = each((weld, pipe), (pipe, weld))
  with_site(site, () => {
    _ = send("OPEN id=W-1 {opened}")
    expect ask("CHECK {checked}")
      == if is_clash {
        ["CONFLICTS q 1", as_of("07:00"), window_at_noon, "CLASH W-1 rule=sparks {opened}"]
      } else {
        ["CLEAR q", as_of("07:00"), "WINDOW {morning}"]
      }
  })
}

test "a grating on a lower deck isn't a way past a wall" {
  var site = example_site()
  site.decks[mezzanine_deck].gratings.push(Area { west: 56, east: 64, south: 20, north: 26 })
  expect_sparks(site, "deck=main at=59,23", "deck=main at=61,23", is_clash: false)
}

// ## Gratings overhead

// The wall runs under the middle of main's grating, which is 8 m up.
fn site_with_cellar_wall() -> Site {
  var site = example_site()
  site.decks[cellar_deck].walls.push(wall(21, 0, 21, 60))
  site
}

test "a wall doesn't shield jobs that have grating within reach over both sides of it" {
  (y, is_clash) = each(("21", true), ("39", true), ("39.01", false))
  expect_sparks(site_with_cellar_wall(), "deck=cellar at=20,{y}", "deck=cellar at=22,{y}", is_clash)
}

test "a grating overhead only counts within the rule's height" {
  var site = site_with_cellar_wall()
  is_in_reach = each(true, false)
  site.clash_rules[0].height = if is_in_reach { 8 } else { 7.99 }
  expect_sparks(site, "deck=cellar at=20,21", "deck=cellar at=22,21", is_clash: is_in_reach)
}

test "the gratings on a wall's two sides have to be at one elevation" {
  var site = site_with_cellar_wall()
  site.decks[main_deck].gratings[0].east = 21
  deck_with_other_half: Int? = each(none, cellar_deck, main_deck)
  if deck_with_other_half is some(deck) {
    site.decks[deck].gratings.push(Area { west: 21, east: 24, south: 18, north: 24 })
  }

  expect_sparks(
    site,
    "deck=cellar at=20,21",
    "deck=cellar at=22,21",
    is_clash: deck_with_other_half == main_deck,
  )
}

test "a grating overhead only counts if the hazard gets through the floors beneath it" {
  var site = example_site()
  grating = Area { west: 72, east: 78, south: 27, north: 33 }
  site.decks[cellar_deck].walls.push(wall(75, 0, 75, 60))
  site.decks[main_deck].gratings.push(grating)
  (passes_floors, is_mezzanine_open) = each((false, false), (true, false), (false, true))
  if passes_floors { site.clash_rules[0].stopped_by = [:walls] }
  if is_mezzanine_open { site.decks[mezzanine_deck].gratings.push(grating) }
  expect_sparks(
    site,
    "deck=cellar at=74,30",
    "deck=cellar at=76,30",
    is_clash: passes_floors or is_mezzanine_open,
  )
}

// ## Several walls, and several decks

test "each wall in the way needs a way past it" {
  var site = site_with_cellar_wall()
  site.decks[cellar_deck].walls.push(wall(26, 0, 26, 60))

  // The second wall has grating over only one side.
  (x, is_clash) = each((25, true), (27, false))
  expect_sparks(site, "deck=cellar at=20,21", "deck=cellar at={x},21", is_clash)
}

test "a wall only shields jobs on its own deck, even from another at its elevation" {
  var site = example_site()
  site.decks[mezzanine_deck].elevation = 30
  (deck, is_clash) = each(("main", false), ("mezzanine", true))
  expect_sparks(site, "deck=main at=59,23", "deck={deck} at=61,23", is_clash)
}
