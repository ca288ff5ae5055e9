// What the claims in geometry.stet mean, in terms of spots on the plan, and why they hold.
part of geometry

// ## Distances

pub spec fn is_near(a: Point, b: Point, distance: Distance) -> Bool {
  square(a.x.units - b.x.units) + square(a.y.units - b.y.units) <= square(distance.units)
}

spec fn square(number: Int) -> Int { number * number }

proof fn square_grows(small: Int, large: Int) {
  claim if small.abs() <= large.abs() { 0 <= square(small) <= square(large) }
}

// ## Areas

pub spec fn Area.includes(self, spot: Point) -> Bool {
  @west <= spot.x <= @east and @south <= spot.y <= @north
}

pub spec fn Area.surrounds(self, spot: Point) -> Bool {
  @west < spot.x < @east and @south < spot.y < @north
}

// Some square centimetre is in both.
pub spec fn Area.shares_area_with(self, other: Area) -> Bool {
  any corner: Point { @has_square_at(corner) and other.has_square_at(corner) }
}

spec fn Area.has_square_at(self, south_west: Point) -> Bool {
  @west <= south_west.x < @east and @south <= south_west.y < @north
}

pub spec fn Area.comes_near(self, point: Point, distance: Distance) -> Bool {
  any spot: Point { @includes(spot) and is_near(point, spot, distance) }
}

pub spec fn Area.outside_comes_near(self, point: Point, distance: Distance) -> Bool {
  any spot: Point { not @surrounds(spot) and is_near(point, spot, distance) }
}

proof fn nearest_edge_is_straight_across(area: Area, point: Point, distance: Distance) {
  claim area.outside_comes_near(point, distance)
    == (point.x.units - area.west.units <= distance.units
      or area.east.units - point.x.units <= distance.units
      or point.y.units - area.south.units <= distance.units
      or area.north.units - point.y.units <= distance.units)

  prove every spot: Point {
    if is_near(point, spot, distance) {
      (point.x.units - spot.x.units).abs() <= distance.units
        and (point.y.units - spot.y.units).abs() <= distance.units
    }
  }

  is_way_out(area, point, Point { ..point, x: min(point.x, area.west) }, distance)
  is_way_out(area, point, Point { ..point, x: max(point.x, area.east) }, distance)
  is_way_out(area, point, Point { ..point, y: min(point.y, area.south) }, distance)
  is_way_out(area, point, Point { ..point, y: max(point.y, area.north) }, distance)
}

proof fn is_way_out(area: Area, point: Point, spot: Point, distance: Distance) {
  require not area.surrounds(spot), point.x == spot.x or point.y == spot.y

  spec steps = (point.x.units - spot.x.units).abs() + (point.y.units - spot.y.units).abs()
  claim if steps <= distance.units { area.outside_comes_near(point, distance) }

  square_grows(point.x.units - spot.x.units, distance.units)
  square_grows(point.y.units - spot.y.units, distance.units)
}

// ## Walls

// The wall and the path from a to b aren't parallel, and share a place that's an end of neither.
pub spec fn Wall.is_crossed(self, a: Point, b: Point) -> Bool {
  opaque
  turn(self, a, b) != 0 and any crossing: Crossing { meets_at(self, a, b, crossing) }
}

// This is 0 if the wall and the path are parallel.
spec fn turn(wall: Wall, a: Point, b: Point) -> Int {
  (wall.to.x.units - wall.from.x.units) * (b.y.units - a.y.units)
    - (wall.to.y.units - wall.from.y.units) * (b.x.units - a.x.units)
}

// A place that's `along_wall / whole` of the way along a wall, and `along_path / whole` of the way
// along a path. It needn't fall on a whole centimetre.
spec data Crossing { along_wall: Int, along_path: Int, whole: Int }

spec fn meets_at(wall: Wall, a: Point, b: Point, crossing: Crossing) -> Bool {
  Crossing { along_wall, along_path, whole } = crossing
  0 < along_wall < whole
    and 0 < along_path < whole
    and partway(wall.from.x, wall.to.x, along_wall, whole) == partway(a.x, b.x, along_path, whole)
    and partway(wall.from.y, wall.to.y, along_wall, whole) == partway(a.y, b.y, along_path, whole)
}

// The coordinate that's `part / whole` of the way, times `whole` so that it's exact.
spec fn partway(from: Metres, to: Metres, part: Int, whole: Int) -> Int {
  from.units * whole + (to.units - from.units) * part
}

spec fn straddles(from: Point, to: Point, a: Point, b: Point) -> Bool {
  are_opposite(side(from, to, a), side(from, to, b))
}

proof fn sides_differ_by_turn(wall: Wall, a: Point, b: Point) {
  claim side(wall.from, wall.to, b) == side(wall.from, wall.to, a) + turn(wall, a, b)
  claim side(a, b, wall.to) == side(a, b, wall.from) - turn(wall, a, b)
}

pub proof fn crossing_ignores_order(wall: Wall, a: Point, b: Point) {
  claim wall.is_crossed(a, b) == wall.is_crossed(b, a)

  // In both orders, crossing is the same as having opposite sides.
  crossing_has_opposite_sides(wall, a, b)
  crossing_has_opposite_sides(wall, b, a)
  opposite_sides_cross(wall, a, b)
  opposite_sides_cross(wall, b, a)
}

// Cramer's rule gives the crossing.
proof fn opposite_sides_cross(wall: Wall, a: Point, b: Point) {
  claim if straddles(wall.from, wall.to, a, b) and straddles(a, b, wall.from, wall.to) {
    wall.is_crossed(a, b)
  }

  along_wall = side(a, b, wall.from)
  along_path = -side(wall.from, wall.to, a)
  whole = turn(wall, a, b)
  if straddles(wall.from, wall.to, a, b) and straddles(a, b, wall.from, wall.to) {
    if whole > 0 {
      prove meets_at(wall, a, b, Crossing { along_wall, along_path, whole })
    } else {
      prove meets_at(wall, a, b, Crossing {
        along_wall: -along_wall,
        along_path: -along_path,
        whole: -whole,
      })
    }
  }
}

proof fn crossing_has_opposite_sides(wall: Wall, a: Point, b: Point) {
  claim if wall.is_crossed(a, b) {
    straddles(wall.from, wall.to, a, b) and straddles(a, b, wall.from, wall.to)
  }

  prove every crossing: Crossing {
    if turn(wall, a, b) != 0 and meets_at(wall, a, b, crossing) {
      straddles(wall.from, wall.to, a, b) and straddles(a, b, wall.from, wall.to)
    }
  } by {
    // Along either line, the side of the other changes steadily, and is 0 at the crossing.
    sides_differ_by_turn(wall, a, b)
    sides_at_crossing(wall, a, b, crossing)

    // The path changes sides of the wall at the crossing, and the wall changes sides of the path.
    changes_sign(side(wall.from, wall.to, a), turn(wall, a, b), crossing.along_path, crossing.whole)
    changes_sign(side(a, b, wall.from), -turn(wall, a, b), crossing.along_wall, crossing.whole)
  }
}

proof fn sides_at_crossing(wall: Wall, a: Point, b: Point, crossing: Crossing) {
  require meets_at(wall, a, b, crossing)

  claim side(wall.from, wall.to, a) * crossing.whole + turn(wall, a, b) * crossing.along_path == 0
  claim side(a, b, wall.from) * crossing.whole - turn(wall, a, b) * crossing.along_wall == 0

  Crossing { along_wall, along_path, whole } = crossing
  wall_x = partway(wall.from.x, wall.to.x, along_wall, whole)
  wall_y = partway(wall.from.y, wall.to.y, along_wall, whole)
  path_x = partway(a.x, b.x, along_path, whole)
  path_y = partway(a.y, b.y, along_path, whole)
  multiply_both_sides(wall_x, path_x, wall.to.y.units - wall.from.y.units)
  multiply_both_sides(wall_y, path_y, b.x.units - a.x.units)
}

// A number that changes steadily, and is 0 partway, starts and ends with opposite signs.
proof fn changes_sign(start: Int, change: Int, part: Int, whole: Int) {
  require change != 0, 0 < part < whole, start * whole + change * part == 0

  claim (start < 0 and start + change > 0) or (start > 0 and start + change < 0)
}

// ## The sides of a wall

pub spec fn Wall.has_on(self, wanted: Side, spot: Point) -> Bool {
  if wanted is :left { turn(self, @from, spot) > 0 } else { turn(self, @from, spot) < 0 }
}

pub spec fn Area.extends_to(self, wanted: Side, wall: Wall) -> Bool {
  any spot: Point { @includes(spot) and wall.has_on(wanted, spot) }
}

pub proof fn crossing_changes_sides(wall: Wall) {
  claim every a: Point {
    every b: Point {
      if wall.is_crossed(a, b) {
        (wall.has_on(:left, a) and wall.has_on(:right, b))
          or (wall.has_on(:right, a) and wall.has_on(:left, b))
      }
    }
  } by {
    crossing_has_opposite_sides(wall, a, b)
  }
}
