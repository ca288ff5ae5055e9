// When work takes place.

// The years 1970 to 9999, which a reply can write as RFC 3339.
pub type Time = Moment where 0 <= it.micros() < 253_402_300_800_000_000

// The end isn't included, so one job can start at the moment that another ends.
pub data Hours { start: Time, end: Time } where start < end

// The time for which work counts as active. With no `until`, there's no known end.
pub data Span { from: Moment, until: Moment? } where until is not some(end) or from < end

pub const always = Span { from: Moment.epoch(), until: none }

pub fn Hours.have_ended(self, now: Moment) -> Bool { @end <= now }

pub fn Hours.span(self, now: Moment) -> Span {
  // **Overdue work.** Open work is active during its hours, and for good once they've ended.
  claim every moment: Moment {
    result.covers(moment) == (@start <= moment and (moment < @end or @end <= now))
  }

  Span { from: @start, until: if @have_ended(now) { none } else { @end } }
}

pub fn Span.covers(self, moment: Moment) -> Bool { @from <= moment and @lasts_past(moment) }

pub fn Span.lasts_past(self, moment: Moment) -> Bool { @until is not some(end) or moment < end }

pub fn Span.overlaps(self, other: Span) -> Bool {
  claim result == any moment: Moment { @covers(moment) and other.covers(moment) }

  first_shared = max(@from, other.from)
  @covers(first_shared) and other.covers(first_shared)
}

pub spec fn is_gap(busy: [Span], wanted: Hours, gap: Hours) -> Bool {
  gap.start >= wanted.start
    and gap.end - gap.start == wanted.end - wanted.start
    and every span in busy { span.from >= gap.end or not span.lasts_past(gap.start) }
}

// Returns the first period of the same length, from `wanted` on, that meets none of the busy spans.
pub fn first_gap(take busy: List<Span>, wanted: Hours) -> Hours? {
  // **The first gap.** It's as long as was asked for, and nothing is busy during it.
  claim if result is some(gap) { is_gap(old busy, wanted, gap) }

  // If there's any such gap, it finds one that starts no later.
  claim every other: Hours {
    if is_gap(old busy, wanted, other) { result is some(gap) and gap.start <= other.start }
  }

  length = wanted.end - wanted.start
  busy.sort_by(span => span.from)
  var start: Moment = wanted.start
  for index, span in busy {
    invariant start >= wanted.start
    invariant every earlier in busy[..index] { not earlier.lasts_past(start) }
    invariant every other: Hours {
      if is_gap(busy, wanted, other) { start <= other.start }
    }

    if span.from >= start + length { break }
    start = max(start, try span.until)
  }

  Hours.starting_at(start, length)
}

// Returns none if they would go past the year 9999.
pub fn Hours.starting_at(start: Moment, length: Duration) -> Hours? {
  require length > 0s

  Hours { start: try Time.of(start), end: try Time.of(start + length) }
}
