// When two jobs endanger each other.
part clashes_terms

import ./geometry { Area, Distance, Metres, Point, Side, Wall, is_near, is_within }
import ./names { Name }
import ./site { ClashRule, Deck, Site }
import ./work { Job }

// Returns the first rule that forbids these two from running at the same time.
pub fn rule_against(site: Site, a: Job, b: Job) -> read ClashRule? {
  // **Which jobs clash.** It follows the site's rules exactly, on any layout.
  claim result?.name == broken_rule(site, a, b)

  site.clash_rules.first_where(rule => forbids(site, rule, a, b))
}

fn forbids(site: Site, rule: ClashRule, a: Job, b: Job) -> Bool {
  claim result == keeps_apart(site, rule, a, b)

  rule.is_between(a.kind, b.kind)
    and is_within(a.at, b.at, rule.distance)
    and can_reach(site, rule, a, b)
}

// Whether the hazard gets past all that's between two jobs that are close on the plan.
fn can_reach(site: Site, rule: ClashRule, a: Job, b: Job) -> Bool {
  claim result == not is_sheltered(site, rule, a, b)

  // **Open floors.** However the decks overlap, a hazard gets from one to another if each level
  // between them has a grating, or no floor at all, at some spot that both jobs can reach.
  claim if has_way_through(site, rule, a, b) { result }

  // **Walls by gratings.** A hazard gets across a deck if, for each wall in its way, it can leave
  // through a grating underfoot or overhead and come back through one beyond the wall, at spots
  // that both jobs can reach.
  claim if has_way_past_walls(site, rule, a, b) { result }

  if a.deck == b.deck {
    if not rule.stopped_by.has(:walls) { return true }
    deck = site.deck_of(a)
    return not deck.walls.any(wall => wall_shields(site, rule, deck, wall, a.at, b.at))
  }

  // Walls don't count from one deck to another, since the hazard could pass over or under them.
  passes_between(site, rule, site.deck_of(a), site.deck_of(b), a.at, b.at)
}

// Whether the hazard gets from one deck's elevation to the other's.
fn passes_between(
  site: Site,
  rule: ClashRule,
  deck_a: Deck,
  deck_b: Deck,
  a: Point,
  b: Point,
) -> Bool {
  claim result == not is_stopped_between(site, rule, deck_a, deck_b, a, b)
  claim if has_way_between(site, rule, deck_a, deck_b, a, b) { result }

  low = min(deck_a.elevation, deck_b.elevation)
  high = max(deck_a.elevation, deck_b.elevation)
  if rule.height is some(height) and high - low > height { return false }
  not rule.stopped_by.has(:floors) or not site.decks.any(deck => {
    low < deck.elevation <= high and floor_shields(site, deck, a, b, rule.distance)
  })
}

// A hazard gets around an end that's within reach of both jobs. It gets under or over a wall that
// has such a grating on each side, at the wall's own elevation or a higher one that it can rise to.
fn wall_shields(site: Site, rule: ClashRule, deck: Deck, wall: Wall, a: Point, b: Point) -> Bool {
  claim result == is_stopped_by_wall(site, rule, deck, wall, a, b)

  reach = rule.distance
  is_start_in_reach = is_within(a, wall.from, reach) and is_within(b, wall.from, reach)
  is_end_in_reach = is_within(a, wall.to, reach) and is_within(b, wall.to, reach)
  if not wall.separates(a, b) or is_start_in_reach or is_end_in_reach { return false }

  // Most decks have no grating nearby, so that's tested before the search of their whole level.
  proof way_past_has_a_deck(site, rule, deck, wall, a, b)
  not site.decks.any(level => {
    level.elevation >= deck.elevation
      and level.gratings.any(grating => grating.is_within(a, reach) and grating.is_within(b, reach))
      and has_gratings_across(site, level, wall, a, b, reach)
      and passes_between(site, rule, deck, level, a, b)
  })
}

fn has_gratings_across(
  site: Site,
  level: Deck,
  wall: Wall,
  a: Point,
  b: Point,
  reach: Distance,
) -> Bool {
  claim result == is_grated_on_both_sides(site, level, wall, a, b, reach)
  claim if is_bridged(site, level, wall, a, b, reach) { result }

  proof geometry.crossing_changes_sides(wall)
  Side.all.all(side => {
    has_grating_in_reach(site, level, a, b, reach, grating => grating.has_part_on(side, wall))
  })
}

// A hazard gets through a grating, or past the deck's edge, if that's within reach of both jobs.
fn floor_shields(site: Site, deck: Deck, a: Point, b: Point, reach: Distance) -> Bool {
  claim result == is_stopped_by_floor(site, deck, a, b, reach)

  // It never shields them if there's a hole, or open air, at any spot that both can reach.
  claim every spot: Point {
    if is_near(a, spot, reach) and is_near(b, spot, reach) and is_open_at(site, deck, spot) {
      not result
    }
  }

  // Sparks from a job that stands on a grating always reach the crew below.
  claim if is_grating_at(site, deck.elevation, a) and is_within(a, b, reach) { not result }

  is_edge_in_reach = deck.area.is_outside_within(a, reach) and deck.area.is_outside_within(b, reach)
  not is_edge_in_reach and not has_grating_in_reach(site, deck, a, b, reach, _ => true)
}

// Decks at one level may overlap, so a grating in any of them is a hole in this one.
fn has_grating_in_reach(
  site: Site,
  deck: Deck,
  a: Point,
  b: Point,
  reach: Distance,
  is_wanted: fn(Area) -> Bool,
) -> Bool {
  site.decks.any(other => {
    other.elevation == deck.elevation and other.gratings.any(grating => {
      grating.is_within(a, reach) and grating.is_within(b, reach) and is_wanted(grating)
    })
  })
}
