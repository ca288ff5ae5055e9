// When two jobs endanger each other.
part clashes_terms

import ./geometry { Area, Distance, Metres, Point, Side, Wall, is_near, is_within }
import ./names { Name }
import ./site { ClashRule, Deck, Site }
import ./work { Job }

// Returns the first rule that forbids these two from running at the same time.
pub fn rule_against(site: Site, a: Job, b: Job) -> read ClashRule? {
  // **Which jobs clash.** It follows the site's rules exactly, on any layout.
  claim result?.name == broken_rule(site, a, b)

  site.clash_rules.first_where(rule => forbids(site, rule, a, b))
}

fn forbids(site: Site, rule: ClashRule, a: Job, b: Job) -> Bool {
  claim result == keeps_apart(site, rule, a, b)

  rule.is_between(a.kind, b.kind)
    and is_within(a.at, b.at, rule.distance)
    and can_reach(site, rule, a, b)
}

// Whether the hazard gets past all that's between two jobs that are close on the plan.
fn can_reach(site: Site, rule: ClashRule, a: Job, b: Job) -> Bool {
  claim result == not is_sheltered(site, rule, a, b)

  // **Open floors.** However the decks overlap, a hazard gets from one to another if each level
  // between them has a grating, or no floor at all, at some spot that both jobs can reach.
  claim if has_way_past_floors(site, rule, a, b) { result }

  // **Walls by gratings.** A hazard gets across a deck if, for each wall in its way, it can leave
  // through a grating underfoot or overhead and come back through one beyond the wall, at spots
  // that both jobs can reach.
  claim if has_way_past_walls(site, rule, a, b) { result }

  hazard = Hazard { rule, a: a.at, b: b.at }
  if a.deck == b.deck {
    if not rule.stopped_by.has(:walls) { return true }
    deck = site.deck_of(a)
    return deck.walls.all(wall => hazard.passes_wall(site, deck, wall))
  }

  // Walls don't count from one deck to another, since the hazard could pass over or under them.
  hazard.passes_between(site, site.deck_of(a), site.deck_of(b))
}

// ## Openings

// What a rule guards against, between two jobs at these places on the plan. An opening is *in
// reach* if it's within the rule's distance of both jobs, and only then is it a way past a barrier.
data Hazard { rule: read ClashRule, a: Point, b: Point }

fn Hazard.is_in_reach(self, is_close: fn(Point, Distance) -> Bool) -> Bool {
  is_close(@a, @rule.distance) and is_close(@b, @rule.distance)
}

fn Hazard.reaches_end_of(self, wall: Wall) -> Bool {
  @is_in_reach((job, distance) => is_within(job, wall.from, distance))
    or @is_in_reach((job, distance) => is_within(job, wall.to, distance))
}

fn Hazard.reaches_edge_of(self, deck: Deck) -> Bool {
  @is_in_reach((job, distance) => deck.area.is_outside_within(job, distance))
}

fn Hazard.reaches_grating(self, grating: Area) -> Bool {
  @is_in_reach((job, distance) => grating.is_within(job, distance))
}

fn Hazard.reaches_grating_in(self, deck: Deck) -> Bool {
  deck.gratings.any(grating => @reaches_grating(grating))
}

// ## Floors

// Whether it gets from one deck's elevation to the other's. A board may ask this millions of times,
// so it's inline.
inline fn Hazard.passes_between(self, site: Site, deck_a: Deck, deck_b: Deck) -> Bool {
  claim result == not is_stopped_between(site, @rule, deck_a, deck_b, @a, @b)
  claim if is_open_between(site, @rule, deck_a, deck_b, @a, @b) { result }

  low = min(deck_a.elevation, deck_b.elevation)
  high = max(deck_a.elevation, deck_b.elevation)
  if @rule.height is some(height) and high - low > height { return false }
  not @rule.stopped_by.has(:floors)
    or not site.decks.any(deck => low < deck.elevation <= high and not @passes_floor(site, deck))
}

// It gets past a floor's edge, or through a grating. Decks at one elevation may overlap, so a
// grating in any of them is a hole in this one.
fn Hazard.passes_floor(self, site: Site, deck: Deck) -> Bool {
  spec reach = @rule.distance
  claim result == not is_stopped_by_floor(site, deck, @a, @b, reach)

  // It always passes if there's a hole, or open air, at any spot that both jobs can reach.
  claim every spot: Point {
    if is_near(@a, spot, reach) and is_near(@b, spot, reach) and is_deck_open_at(site, deck, spot) {
      result
    }
  }

  // Sparks from a job that stands on a grating always reach the crew below.
  claim if is_grating_at(site, deck.elevation, @a) and is_within(@a, @b, reach) { result }

  @reaches_edge_of(deck)
    or site.decks.any(other => other.elevation == deck.elevation and @reaches_grating_in(other))
}

// ## Walls

// It gets around a wall's end. It gets under or over a wall that has a grating on each side, at the
// wall's own elevation or a higher one that it can rise to.
fn Hazard.passes_wall(self, site: Site, deck: Deck, wall: Wall) -> Bool {
  claim result == not is_stopped_by_wall(site, @rule, deck, wall, @a, @b)

  if not wall.separates(@a, @b) or @reaches_end_of(wall) { return true }

  // Most decks have no grating nearby, so that's tested before the search of their whole elevation.
  proof way_past_has_a_deck(site, @rule, deck, wall, @a, @b)
  site.decks.any(other => {
    other.elevation >= deck.elevation
      and @reaches_grating_in(other)
      and @has_gratings_across(site, other.elevation, wall)
      and @passes_between(site, deck, other)
  })
}

// Whether each side of the wall has a grating in reach, in any deck at that elevation.
fn Hazard.has_gratings_across(self, site: Site, elevation: Metres, wall: Wall) -> Bool {
  claim result == is_grated_on_both_sides(site, elevation, wall, @a, @b, @rule.distance)
  claim if is_bridged(site, elevation, wall, @a, @b, @rule.distance) { result }

  proof geometry.crossing_changes_sides(wall)
  Side.all.all(side => site.decks.any(deck => {
    deck.elevation == elevation
      and deck.gratings.any(
        grating => @reaches_grating(grating) and grating.has_part_on(side, wall)
      )
  }))
}
