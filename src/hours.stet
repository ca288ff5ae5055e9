// When work takes place.

// The years 1970 to 9999, which a reply can write as RFC 3339.
pub type Time = Moment where 0 <= it.micros() < 253_402_300_800_000_000

// The end isn't included, so one job can start at the moment that another ends.
pub data Hours { start: Time, end: Time } where start < end
