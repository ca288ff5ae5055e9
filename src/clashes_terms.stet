// The terms that the claims in clashes.stet use. They call none of the code, and mustn't, or one
// slip would change both.
part of clashes

// ## The exact rule
// These give the clash rules as README.md does, and the code has to agree with them both ways.

// The name of the first rule that these two would break by running at the same time.
pub spec fn broken_rule(site: Site, a: Job, b: Job) -> Name? {
  site.clash_rules.first_where(rule => keeps_apart(site, rule, a, b))?.name
}

spec fn keeps_apart(site: Site, rule: ClashRule, a: Job, b: Job) -> Bool {
  (any i in 0..2 { rule.between[i] == a.kind and rule.between[1 - i] == b.kind })
    and is_near(a.at, b.at, rule.distance)
    and not is_sheltered(site, rule, a, b)
}

spec fn is_sheltered(site: Site, rule: ClashRule, a: Job, b: Job) -> Bool {
  deck_a = site.decks.first_where(deck => deck.name == a.deck) else return false
  deck_b = site.decks.first_where(deck => deck.name == b.deck) else return false
  if a.deck == b.deck {
    return rule.stopped_by.has(:walls)
      and any wall in deck_a.walls { is_stopped_by_wall(site, rule, deck_a, wall, a.at, b.at) }
  }

  is_stopped_between(site, rule, deck_a, deck_b, a.at, b.at)
}

// Whether the rule's height, or some floor, stops the hazard between these two decks' elevations.
spec fn is_stopped_between(
  site: Site,
  rule: ClashRule,
  deck_a: Deck,
  deck_b: Deck,
  a: Point,
  b: Point,
) -> Bool {
  rise = deck_a.elevation.units - deck_b.elevation.units
  if rule.height is some(height) and rise.abs() > height.units { return true }
  rule.stopped_by.has(:floors) and any deck in site.decks {
    is_under(deck_a, deck) != is_under(deck_b, deck)
      and is_stopped_by_floor(site, deck, a, b, rule.distance)
  }
}

// A job stands on top of its own deck's floor.
spec fn is_under(deck: Deck, floor: Deck) -> Bool { deck.elevation < floor.elevation }

spec fn is_stopped_by_wall(
  site: Site,
  rule: ClashRule,
  deck: Deck,
  wall: Wall,
  a: Point,
  b: Point,
) -> Bool {
  reach = rule.distance
  wall.is_crossed(a, b)
    and not (is_near(a, wall.from, reach) and is_near(b, wall.from, reach))
    and not (is_near(a, wall.to, reach) and is_near(b, wall.to, reach))
    and every other in site.decks {
      is_under(other, deck)
        or is_stopped_between(site, rule, deck, other, a, b)
        or not is_grated_on_both_sides(site, other.elevation, wall, a, b, reach)
    }
}

spec fn is_grated_on_both_sides(
  site: Site,
  elevation: Metres,
  wall: Wall,
  a: Point,
  b: Point,
  reach: Distance,
) -> Bool {
  every side: Side {
    any other in site.decks {
      other.elevation == elevation and any grating in other.gratings {
        grating.extends_to(side, wall)
          and grating.comes_near(a, reach)
          and grating.comes_near(b, reach)
      }
    }
  }
}

spec fn is_stopped_by_floor(site: Site, deck: Deck, a: Point, b: Point, reach: Distance) -> Bool {
  not (deck.area.outside_comes_near(a, reach) and deck.area.outside_comes_near(b, reach))
    and every other in site.decks {
      other.elevation != deck.elevation or every grating in other.gratings {
        not (grating.comes_near(a, reach) and grating.comes_near(b, reach))
      }
    }
}

// ## The harm
// These look for actual spots through which a hazard could travel, without using the rule above.
// Where they find a way, the code mustn't shield the jobs. They say nothing where they find none.

// Whether that deck has no floor at the spot.
spec fn is_deck_open_at(site: Site, deck: Deck, spot: Point) -> Bool {
  not deck.area.surrounds(spot) or is_grating_at(site, deck.elevation, spot)
}

spec fn is_grating_at(site: Site, elevation: Metres, spot: Point) -> Bool {
  any deck in site.decks {
    deck.elevation == elevation and any grating in deck.gratings { grating.includes(spot) }
  }
}

// Two jobs are on different decks, and nothing seals off one from the other.
spec fn has_way_past_floors(site: Site, rule: ClashRule, a: Job, b: Job) -> Bool {
  deck_a = site.decks.first_where(deck => deck.name == a.deck) else return false
  deck_b = site.decks.first_where(deck => deck.name == b.deck) else return false
  a.deck != b.deck and is_open_between(site, rule, deck_a, deck_b, a.at, b.at)
}

// The two decks are within the rule's height, and each floor between them that could stop the
// hazard is open at a spot that both jobs can reach. This also serves for rising over a wall.
spec fn is_open_between(
  site: Site,
  rule: ClashRule,
  deck_a: Deck,
  deck_b: Deck,
  a: Point,
  b: Point,
) -> Bool {
  rise = deck_a.elevation.units - deck_b.elevation.units
  (rule.height is not some(height) or rise.abs() <= height.units)
    and (not rule.stopped_by.has(:floors) or every floor in site.decks {
      is_under(deck_a, floor) == is_under(deck_b, floor) or any spot: Point {
        is_near(a, spot, rule.distance)
          and is_near(b, spot, rule.distance)
          and is_elevation_open_at(site, floor.elevation, spot)
      }
    })
}

// Whether no deck at that elevation has floor at the spot.
spec fn is_elevation_open_at(site: Site, elevation: Metres, spot: Point) -> Bool {
  (every deck in site.decks { deck.elevation != elevation or not deck.area.surrounds(spot) })
    or is_grating_at(site, elevation, spot)
}

// Two jobs are on one deck, and each wall between them is bridged, underfoot or overhead.
spec fn has_way_past_walls(site: Site, rule: ClashRule, a: Job, b: Job) -> Bool {
  deck = site.decks.first_where(deck => deck.name == a.deck) else return false
  a.deck == b.deck and every wall in deck.walls {
    not wall.is_crossed(a.at, b.at) or any other in site.decks {
      not is_under(other, deck)
        and is_open_between(site, rule, deck, other, a.at, b.at)
        and is_bridged(site, other.elevation, wall, a.at, b.at, rule.distance)
    }
  }
}

// At that elevation, two spots of grating that both jobs can reach face each other across
// the wall.
spec fn is_bridged(
  site: Site,
  elevation: Metres,
  wall: Wall,
  a: Point,
  b: Point,
  reach: Distance,
) -> Bool {
  any way_in: Point {
    any way_out: Point {
      wall.is_crossed(way_in, way_out)
        and is_grating_at(site, elevation, way_in)
        and is_grating_at(site, elevation, way_out)
        and is_near(a, way_in, reach)
        and is_near(b, way_in, reach)
        and is_near(a, way_out, reach)
        and is_near(b, way_out, reach)
    }
  }
}

// ## Proofs

// Decks at one elevation are alike as a way past a wall, so take one that has a grating in reach.
proof fn way_past_has_a_deck(
  site: Site,
  rule: ClashRule,
  deck: Deck,
  wall: Wall,
  a: Point,
  b: Point,
) {
  claim every other in site.decks {
    if is_grated_on_both_sides(site, other.elevation, wall, a, b, rule.distance) {
      any grated in site.decks {
        grated.elevation == other.elevation
          and is_grated_on_both_sides(site, grated.elevation, wall, a, b, rule.distance)
          and is_stopped_between(site, rule, deck, grated, a, b)
            == is_stopped_between(site, rule, deck, other, a, b)
          and any grating in grated.gratings {
            grating.comes_near(a, rule.distance) and grating.comes_near(b, rule.distance)
          }
      }
    }
  }
}

pub proof fn order_is_ignored(site: Site, a: Job, b: Job) {
  claim broken_rule(site, a, b) == broken_rule(site, b, a)

  prove every rule in site.clash_rules {
    keeps_apart(site, rule, a, b) == keeps_apart(site, rule, b, a)
  } by {
    rule_ignores_order(site, rule, a, b)
  }
}

proof fn rule_ignores_order(site: Site, rule: ClashRule, a: Job, b: Job) {
  claim keeps_apart(site, rule, a, b) == keeps_apart(site, rule, b, a)

  prove every wall: Wall { wall.is_crossed(a.at, b.at) == wall.is_crossed(b.at, a.at) } by {
    geometry.crossing_ignores_order(wall, a.at, b.at)
  }
}
