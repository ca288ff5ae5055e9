// The clash rules as README.md gives them, for the claims to use. They call none of the code.
part of clashes

// The name of the first rule that these two would break by running at the same time.
pub spec fn broken_rule(site: Site, a: Job, b: Job) -> Name? {
  site.clash_rules.first_where(rule => keeps_apart(site, rule, a, b))?.name
}

spec fn keeps_apart(site: Site, rule: ClashRule, a: Job, b: Job) -> Bool {
  (any i in 0..2 { rule.between[i] == a.kind and rule.between[1 - i] == b.kind })
    and is_near(a.at, b.at, rule.distance)
    and not is_sheltered(site, rule, a, b)
}

spec fn is_sheltered(site: Site, rule: ClashRule, a: Job, b: Job) -> Bool {
  deck_a = site.decks.first_where(deck => deck.name == a.deck) else return false
  deck_b = site.decks.first_where(deck => deck.name == b.deck) else return false
  if a.deck == b.deck {
    return rule.stopped_by.has(:walls)
      and any wall in deck_a.walls { is_stopped_by_wall(site, rule, deck_a, wall, a.at, b.at) }
  }

  is_stopped_between(site, rule, deck_a, deck_b, a.at, b.at)
}

spec fn is_stopped_between(
  site: Site,
  rule: ClashRule,
  deck_a: Deck,
  deck_b: Deck,
  a: Point,
  b: Point,
) -> Bool {
  rise = deck_a.elevation.units - deck_b.elevation.units
  if rule.height is some(height) and rise.abs() > height.units { return true }
  rule.stopped_by.has(:floors) and any deck in site.decks {
    is_under(deck_a, deck) != is_under(deck_b, deck)
      and is_stopped_by_floor(site, deck, a, b, rule.distance)
  }
}

// A job stands on top of its own deck's floor.
spec fn is_under(deck: Deck, floor: Deck) -> Bool { deck.elevation < floor.elevation }

spec fn is_stopped_by_wall(
  site: Site,
  rule: ClashRule,
  deck: Deck,
  wall: Wall,
  a: Point,
  b: Point,
) -> Bool {
  reach = rule.distance
  wall.is_crossed(a, b)
    and not (is_near(a, wall.from, reach) and is_near(b, wall.from, reach))
    and not (is_near(a, wall.to, reach) and is_near(b, wall.to, reach))
    and every other in site.decks {
      is_under(other, deck)
        or is_stopped_between(site, rule, deck, other, a, b)
        or not is_grated_on_both_sides(site, other.elevation, wall, a, b, reach)
    }
}

spec fn is_grated_on_both_sides(
  site: Site,
  elevation: Metres,
  wall: Wall,
  a: Point,
  b: Point,
  reach: Distance,
) -> Bool {
  every side: Side {
    any other in site.decks {
      other.elevation == elevation and any grating in other.gratings {
        grating.extends_to(side, wall)
          and grating.comes_near(a, reach)
          and grating.comes_near(b, reach)
      }
    }
  }
}

spec fn is_stopped_by_floor(site: Site, deck: Deck, a: Point, b: Point, reach: Distance) -> Bool {
  not (deck.area.outside_comes_near(a, reach) and deck.area.outside_comes_near(b, reach))
    and every other in site.decks {
      other.elevation != deck.elevation or every grating in other.gratings {
        not (grating.comes_near(a, reach) and grating.comes_near(b, reach))
      }
    }
}

spec fn is_open_at(site: Site, deck: Deck, spot: Point) -> Bool {
  not deck.area.surrounds(spot) or is_grating_at(site, deck.elevation, spot)
}

spec fn is_grating_at(site: Site, elevation: Metres, spot: Point) -> Bool {
  any deck in site.decks {
    deck.elevation == elevation and any grating in deck.gratings { grating.includes(spot) }
  }
}

spec fn has_way_through(site: Site, rule: ClashRule, a: Job, b: Job) -> Bool {
  deck_a = site.decks.first_where(deck => deck.name == a.deck) else return false
  deck_b = site.decks.first_where(deck => deck.name == b.deck) else return false
  a.deck != b.deck and has_way_between(site, rule, deck_a, deck_b, a.at, b.at)
}

spec fn has_way_between(
  site: Site,
  rule: ClashRule,
  deck_a: Deck,
  deck_b: Deck,
  a: Point,
  b: Point,
) -> Bool {
  rise = deck_a.elevation.units - deck_b.elevation.units
  (rule.height is not some(height) or rise.abs() <= height.units)
    and (not rule.stopped_by.has(:floors) or every floor in site.decks {
      is_under(deck_a, floor) == is_under(deck_b, floor) or any spot: Point {
        is_near(a, spot, rule.distance)
          and is_near(b, spot, rule.distance)
          and is_level_open_at(site, floor.elevation, spot)
      }
    })
}

spec fn is_level_open_at(site: Site, elevation: Metres, spot: Point) -> Bool {
  (every deck in site.decks { deck.elevation != elevation or not deck.area.surrounds(spot) })
    or is_grating_at(site, elevation, spot)
}

spec fn has_way_past_walls(site: Site, rule: ClashRule, a: Job, b: Job) -> Bool {
  deck = site.decks.first_where(deck => deck.name == a.deck) else return false
  a.deck == b.deck and every wall in deck.walls {
    not wall.is_crossed(a.at, b.at) or any other in site.decks {
      not is_under(other, deck)
        and has_way_between(site, rule, deck, other, a.at, b.at)
        and is_bridged(site, other.elevation, wall, a.at, b.at, rule.distance)
    }
  }
}

// At that elevation, two spots of grating that both jobs can reach face each other across
// the wall.
spec fn is_bridged(
  site: Site,
  elevation: Metres,
  wall: Wall,
  a: Point,
  b: Point,
  reach: Distance,
) -> Bool {
  any way_in: Point {
    any way_out: Point {
      wall.is_crossed(way_in, way_out)
        and is_grating_at(site, elevation, way_in)
        and is_grating_at(site, elevation, way_out)
        and is_near(a, way_in, reach)
        and is_near(b, way_in, reach)
        and is_near(a, way_out, reach)
        and is_near(b, way_out, reach)
    }
  }
}

// Decks at one elevation are alike as a way past a wall, so take one that has a grating in reach.
proof fn way_past_has_a_deck(
  site: Site,
  rule: ClashRule,
  deck: Deck,
  wall: Wall,
  a: Point,
  b: Point,
) {
  claim every other in site.decks {
    if is_grated_on_both_sides(site, other.elevation, wall, a, b, rule.distance) {
      any grated in site.decks {
        grated.elevation == other.elevation
          and is_grated_on_both_sides(site, grated.elevation, wall, a, b, rule.distance)
          and is_stopped_between(site, rule, deck, grated, a, b)
            == is_stopped_between(site, rule, deck, other, a, b)
          and any grating in grated.gratings {
            grating.comes_near(a, rule.distance) and grating.comes_near(b, rule.distance)
          }
      }
    }
  }
}

pub proof fn order_is_ignored(site: Site, a: Job, b: Job) {
  claim broken_rule(site, a, b) == broken_rule(site, b, a)

  prove every rule in site.clash_rules {
    keeps_apart(site, rule, a, b) == keeps_apart(site, rule, b, a)
  } by {
    rule_ignores_order(site, rule, a, b)
  }
}

proof fn rule_ignores_order(site: Site, rule: ClashRule, a: Job, b: Job) {
  claim keeps_apart(site, rule, a, b) == keeps_apart(site, rule, b, a)

  prove every wall: Wall { wall.is_crossed(a.at, b.at) == wall.is_crossed(b.at, a.at) } by {
    geometry.crossing_ignores_order(wall, a.at, b.at)
  }
}
