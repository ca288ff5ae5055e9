// Shapes on the platform's plan, which all decks share. The arithmetic is exact, in centimetres.
part geometry_terms

pub type Hundredths = Decimal(2)
pub type Metres = Hundredths where -10_000 <= it <= 10_000
pub type Distance = Hundredths where 0 <= it <= 10_000

pub data Point { x: Metres, y: Metres }

// A rectangle, which includes its edges. x runs east, and y runs north.
pub data Area { west: Metres, east: Metres, south: Metres, north: Metres }
  where west < east and south < north

// A straight, solid wall. It has no height, and is taken to be high enough.
pub data Wall { from: Point, to: Point }

// A side of a wall's line, looking from its start to its end. The line itself is on neither.
pub type Side = left | right

pub fn read_metres(text: Str) -> Metres? { Metres.of(try Hundredths.read(text)) }

pub fn Area.contains(self, point: Point) -> Bool {
  claim result == @includes(point)

  @west <= point.x <= @east and @south <= point.y <= @north
}

// Touching along an edge doesn't count.
pub fn Area.overlaps(self, other: Area) -> Bool {
  claim result == @shares_area_with(other)

  corner = Point { x: max(@west, other.west), y: max(@south, other.south) }
  corner.x < min(@east, other.east) and corner.y < min(@north, other.north)
}

pub fn is_within(a: Point, b: Point, distance: Distance) -> Bool {
  claim result == is_near(a, b, distance)

  east = a.x.units - b.x.units
  north = a.y.units - b.y.units
  east * east + north * north <= distance.units * distance.units
}

pub fn Area.is_within(self, point: Point, distance: Distance) -> Bool {
  claim result == @comes_near(point, distance)

  nearest = Point { x: min(max(point.x, @west), @east), y: min(max(point.y, @south), @north) }

  // Every other spot is at least as far away, both east to west and north to south.
  prove every spot: Point {
    if @includes(spot) and is_near(point, spot, distance) { is_near(point, nearest, distance) }
  } by {
    square_grows(point.x.units - nearest.x.units, point.x.units - spot.x.units)
    square_grows(point.y.units - nearest.y.units, point.y.units - spot.y.units)
  }

  is_within(point, nearest, distance)
}

// The point may be inside the area or outside it.
pub fn Area.is_outside_within(self, point: Point, distance: Distance) -> Bool {
  claim result == @outside_comes_near(point, distance)

  proof nearest_edge_is_straight_across(self, point, distance)
  min(min(point.x - @west, @east - point.x), min(point.y - @south, @north - point.y)) <= distance
}

// Whether the straight line from a to b passes through the wall. Just touching it doesn't count.
pub fn Wall.separates(self, a: Point, b: Point) -> Bool {
  claim result == @is_crossed(a, b)

  proof opposite_sides_cross(self, a, b)
  proof crossing_has_opposite_sides(self, a, b)
  are_opposite(side(@from, @to, a), side(@from, @to, b))
    and are_opposite(side(a, b, @from), side(a, b, @to))
}

pub fn Area.has_part_on(self, wanted: Side, wall: Wall) -> Bool {
  claim result == @extends_to(wanted, wall)

  // No spot is further to one side than the furthest corner.
  is_on(wanted, wall, Point { x: @west, y: @south })
    or is_on(wanted, wall, Point { x: @west, y: @north })
    or is_on(wanted, wall, Point { x: @east, y: @south })
    or is_on(wanted, wall, Point { x: @east, y: @north })
}

fn is_on(wanted: Side, wall: Wall, point: Point) -> Bool {
  claim result == wall.has_on(wanted, point)

  match wanted {
    :left => side(wall.from, wall.to, point) > 0
    :right => side(wall.from, wall.to, point) < 0
  }
}

// Positive if the point is to the left of the line, negative to its right, and 0 on it.
fn side(from: Point, to: Point, point: Point) -> Int {
  (to.x - from.x).units * (point.y - from.y).units
    - (to.y - from.y).units * (point.x - from.x).units
}

fn are_opposite(a: Int, b: Int) -> Bool { (a < 0 and b > 0) or (a > 0 and b < 0) }
