// Shapes on the platform's plan, which all decks share. The arithmetic is exact, in centimetres.

pub type Hundredths = Decimal(2)
pub type Metres = Hundredths where -10_000 <= it <= 10_000

pub data Point { x: Metres, y: Metres }

pub fn read_metres(text: Str) -> Metres? { Metres.of(try Hundredths.read(text)) }
