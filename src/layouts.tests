// Tries the clash rules on random sites, with walls in every direction and several rules, decks and
// gratings. They're drawn on a small grid, so that ties are common, and then scaled and moved to
// odd centimetres. The model calls none of the program's rules.
import random
import ./clashes { rule_against }
import ./geometry { Area, Hundredths, Point, Wall }
import ./names { Name }
import ./site { Barrier, ClashRule, Deck, Site }
import ./work { Job }

// ## The model

const grid_size = 12

data Spot { x: Int, y: Int }
data Line { from: Spot, to: Spot }
data Patch { low: Spot, high: Spot }
data Level { height: Int, floor: Patch, holes: List<Patch>, walls: List<Line> }
data Hazard { reach: Int, rise: Int?, is_stopped_by_walls: Bool, is_stopped_by_floors: Bool }
data Crew { level: Size, spot: Spot }

fn length(from: Spot, to: Spot) -> F64 {
  F64((to.x - from.x).pow(2) + (to.y - from.y).pow(2)).sqrt()
}

fn is_near(a: Spot, b: Spot, reach: Int) -> Bool { length(a, b) <= F64(reach) }

fn any_spot(test: fn(Spot) -> Bool) -> Bool {
  for x in 0..=grid_size {
    for y in 0..=grid_size {
      if test(Spot { x, y }) { return true }
    }
  }

  false
}

// Where the two lines meet, as a fraction of the way along the first. It's none if they're
// parallel.
fn fraction_along(line: Line, other: Line) -> F64? {
  // The other line is the spots at which `a * x + b * y` is c.
  (a, b) = (other.to.y - other.from.y, other.from.x - other.to.x)
  c = a * other.from.x + b * other.from.y
  (first, last) = (a * line.from.x + b * line.from.y, a * line.to.x + b * line.to.y)
  if first == last { none } else { F64(c - first) / F64(last - first) }
}

fn passes_wall(wall: Line, holes: [Patch], a: Spot, b: Spot, reach: Int) -> Bool {
  path = Line { from: a, to: b }
  is_hit = [fraction_along(wall, path), fraction_along(path, wall)].all(found => {
    found is some(fraction) and 0.0 < fraction < 1.0
  })

  not is_hit
    or [wall.from, wall.to].any(end => is_near(a, end, reach) and is_near(b, end, reach))
    or [a, b].all(crew => holes.any(hole => {
      is_in_reach(hole, a, b, reach) and any_spot(it => hole.has(it) and is_beside(wall, crew, it))
    }))
}

// Whether one can walk straight from the crew to the spot without touching the wall's line.
fn is_beside(wall: Line, crew: Spot, spot: Spot) -> Bool {
  fraction_along(Line { from: crew, to: spot }, wall) is not some(fraction)
    or not 0.0 <= fraction <= 1.0
}

fn is_in_reach(hole: Patch, a: Spot, b: Spot, reach: Int) -> Bool {
  [a, b].all(crew => any_spot(it => is_near(crew, it, reach) and hole.has(it)))
}

fn holes_at(height: Int, levels: [Level]) -> List<Patch> {
  levels.filter(level => level.height == height).flat_map(level => level.holes)
}

fn Patch.has(self, spot: Spot, margin: Int = 0) -> Bool {
  @low.x + margin <= spot.x <= @high.x - margin and @low.y + margin <= spot.y <= @high.y - margin
}

fn passes_floor(floor: Patch, holes: [Patch], a: Spot, b: Spot, reach: Int) -> Bool {
  [a, b].all(crew => any_spot(it => is_near(crew, it, reach) and not floor.has(it, margin: 1)))
    or holes.any(hole => is_in_reach(hole, a, b, reach))
}

fn reaches(hazard: Hazard, levels: [Level], a: Crew, b: Crew) -> Bool {
  if not is_near(a.spot, b.spot, hazard.reach) { return false }
  if a.level == b.level {
    return not hazard.is_stopped_by_walls or levels[a.level].walls.all(wall => {
      heights_reached(hazard, levels, a, b).any(height => {
        passes_wall(wall, holes_at(height, levels), a.spot, b.spot, hazard.reach)
      })
    })
  }

  heights = [levels[a.level].height, levels[b.level].height].sorted()
  if hazard.rise is some(rise) and heights[1] - heights[0] > rise { return false }
  for height in heights[0] + 1..=heights[1] {
    holes = holes_at(height, levels)
    for level in levels {
      is_in_way = hazard.is_stopped_by_floors and level.height == height
      if is_in_way and not passes_floor(level.floor, holes, a.spot, b.spot, hazard.reach) {
        return false
      }
    }
  }

  true
}

// The crews' own height, and each higher one at which they'd clash if one were lifted to it.
fn heights_reached(hazard: Hazard, levels: [Level], a: Crew, b: Crew) -> List<Int> {
  own = levels[a.level].height
  var heights: List<Int> = [own]
  for index, level in levels {
    if level.height > own and reaches(hazard, levels, a, Crew { ..b, level: index }) {
      heights.push(level.height)
    }
  }

  heights
}

// ## Random sites

fn random_spot(edit rng: random.Rng) -> Spot {
  Spot { x: rng.below(grid_size + 1), y: rng.below(grid_size + 1) }
}

fn random_hole(edit rng: random.Rng) -> Patch {
  low = Spot { x: rng.below(grid_size - 2), y: rng.below(grid_size - 2) }
  Patch { low, high: Spot { x: low.x + 1 + rng.below(3), y: low.y + 1 + rng.below(2) } }
}

fn random_level(edit rng: random.Rng) -> Level {
  floor = Patch {
    low: Spot { x: rng.below(3), y: rng.below(3) },
    high: Spot { x: grid_size - rng.below(3), y: grid_size - rng.below(3) },
  }

  var level = Level { height: rng.below(5), floor, holes: [], walls: [] }
  for _ in 0..rng.below(3) { level.holes.push(random_hole(edit rng)) }
  for _ in 0..rng.below(5) {
    level.walls.push(Line { from: random_spot(edit rng), to: random_spot(edit rng) })
  }

  level
}

fn random_hazard(edit rng: random.Rng) -> Hazard {
  Hazard {
    reach: rng.below(8),
    rise: if rng.below(3) == 0 { rng.below(4) } else { none },
    is_stopped_by_walls: rng.below(4) > 0,
    is_stopped_by_floors: rng.below(4) > 0,
  }
}

fn spot_near(edit rng: random.Rng, other: Spot) -> Spot {
  Spot {
    x: (other.x - 3 + rng.below(7)).clamp(0, grid_size),
    y: (other.y - 3 + rng.below(7)).clamp(0, grid_size),
  }
}

// How the grid is laid on the plan, in centimetres.
data Survey { step: Int, west: Int, south: Int }

// The largest step takes the grid across nearly all of the plan.
fn random_survey(edit rng: random.Rng) -> Survey {
  step = [1, 7, 133, 140_000][rng.below(4)]
  room = 2_000_000 - grid_size * step
  Survey { step, west: rng.below(room) - 1_000_000, south: rng.below(room) - 1_000_000 }
}

fn Survey.metres(self, steps: Int) -> Hundredths { Hundredths.units(steps * @step) }

fn Survey.point(self, spot: Spot) -> Point {
  Point {
    x: Hundredths.units(@west + spot.x * @step),
    y: Hundredths.units(@south + spot.y * @step),
  }
}

fn Survey.area(self, patch: Patch) -> Area {
  (low, high) = (@point(patch.low), @point(patch.high))
  Area { west: low.x, east: high.x, south: low.y, north: high.y }
}

fn Survey.site(self, levels: [Level], hazards: [Hazard]) -> Site {
  decks = List.filled_by(levels.size, index => Deck {
    name: "{index}",
    elevation: @metres(levels[index].height - 2),
    area: @area(levels[index].floor),
    gratings: levels[index].holes.map(hole => @area(hole)),
    walls: levels[index].walls.map(wall => Wall { from: @point(wall.from), to: @point(wall.to) }),
  })

  clash_rules = List.filled_by(hazards.size, index => {
    hazard = hazards[index]
    var stopped_by = List<Barrier>()
    if hazard.is_stopped_by_walls { stopped_by.push(:walls) }
    if hazard.is_stopped_by_floors { stopped_by.push(:floors) }
    ClashRule {
      name: "{index}",
      between: ["hot", "gas"],
      distance: @metres(hazard.reach),
      height: if hazard.rise is some(rise) { @metres(rise) } else { none },
      stopped_by,
    }
  })

  Site { kinds: ["hot", "gas"], decks, clash_rules, equipment_rules: [] }
}

// Checks both orders.
fn Survey.rule_found(self, site: Site, a: Crew, b: Crew) -> Text? {
  hot = Job { kind: "hot", deck: "{a.level}", at: @point(a.spot) }
  gas = Job { kind: "gas", deck: "{b.level}", at: @point(b.spot) }
  name: Name? = rule_against(site, hot, gas)?.name
  expect name == rule_against(site, gas, hot)?.name
  name.map(found => "{found}")
}

// ## Tests

test "on any layout, two jobs clash under the first rule that the model says reaches" (seed: u32) {
  var rng = random.new(seed)
  survey = random_survey(edit rng)
  levels = [random_level(edit rng), random_level(edit rng), random_level(edit rng)]
  hazards = [random_hazard(edit rng), random_hazard(edit rng)]
  site = survey.site(levels, hazards)
  for _ in 0..40 {
    a = Crew { level: rng.below(3), spot: random_spot(edit rng) }
    b = Crew { level: rng.below(3), spot: spot_near(edit rng, a.spot) }
    first = hazards.find_where(hazard => reaches(hazard, levels, a, b))
    expect survey.rule_found(site, a, b) == first.map(index => "{index}")
  }
}

// Running along a wall's line counts as touching it.
fn touches(wall: Line, leg: Line) -> Bool {
  [fraction_along(wall, leg), fraction_along(leg, wall)].all(found => {
    found is not some(fraction) or 0.0 <= fraction <= 1.0
  })
}

// This looks for the harm itself, and knows nothing of the rule about a wall's ends.
test "walls never hide a crew that a hazard could reach by turning a corner" (seed: u32) {
  var rng = random.new(seed)
  survey = random_survey(edit rng)
  level = random_level(edit rng)
  hazard = Hazard { ..random_hazard(edit rng), is_stopped_by_walls: true }
  site = survey.site([level], [hazard])
  for _ in 0..20 {
    a = random_spot(edit rng)
    b = spot_near(edit rng, a)
    has_way_round = any_spot(corner => {
      length(a, corner) + length(corner, b) <= F64(hazard.reach) and not level.walls.any(wall => {
        touches(wall, Line { from: a, to: corner }) or touches(wall, Line { from: corner, to: b })
      })
    })

    found = survey.rule_found(site, Crew { level: 0, spot: a }, Crew { level: 0, spot: b })
    expect found is not none or not has_way_round
  }
}

// Walls seldom stand on gratings in the sites above. Here there's one long wall, with holes at its
// own level, in its deck or another, at the level below, and at two levels above.
test "a wall among gratings shields just when the model says so" (seed: u32) {
  var rng = random.new(seed)
  survey = random_survey(edit rng)
  (from, to) = (rng.below(grid_size + 1), rng.below(grid_size + 1))
  wall = [
    Line { from: Spot { x: from, y: 0 }, to: Spot { x: to, y: grid_size } },
    Line { from: Spot { x: grid_size, y: from }, to: Spot { x: 0, y: from } },
  ][rng.below(2)]
  var levels = List<Level>()
  for height in [1, 1, 0, 2, 3, 3] {
    levels.push(Level { ..random_level(edit rng), height, walls: [wall] })
  }

  hazard = Hazard { ..random_hazard(edit rng), reach: 2 + rng.below(4), is_stopped_by_walls: true }
  site = survey.site(levels, [hazard])
  for _ in 0..40 {
    a = Crew { level: 0, spot: random_spot(edit rng) }
    b = Crew { level: 0, spot: spot_near(edit rng, a.spot) }
    expect (survey.rule_found(site, a, b) is not none) == reaches(hazard, levels, a, b)
  }
}
