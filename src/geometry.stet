// Shapes on the platform's plan, which all decks share. The arithmetic is exact, in centimetres.

pub type Hundredths = Decimal(2)
pub type Metres = Hundredths where -10_000 <= it <= 10_000
pub type Distance = Hundredths where 0 <= it <= 10_000

pub data Point { x: Metres, y: Metres }

// A rectangle, which includes its edges. x runs east, and y runs north.
pub data Area { west: Metres, east: Metres, south: Metres, north: Metres }
  where west < east and south < north

pub fn read_metres(text: Str) -> Metres? { Metres.of(try Hundredths.read(text)) }

pub fn Area.contains(self, point: Point) -> Bool {
  @west <= point.x <= @east and @south <= point.y <= @north
}

pub fn is_within(a: Point, b: Point, distance: Distance) -> Bool {
  east = a.x.units - b.x.units
  north = a.y.units - b.y.units
  east * east + north * north <= distance.units * distance.units
}
