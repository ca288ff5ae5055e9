// Whether enough safety equipment stays available.
import ./hours { Span, always }
import ./names { Name }
import ./site { EquipmentRule }
import ./work { Permit, Work }

// ## The terms that the claims use

// Whether the rule would be broken at that moment, if the proposal were under way then.
pub spec fn breaks_rule(
  rule: EquipmentRule,
  open: [Permit],
  proposal: Work,
  now: Moment,
  moment: Moment,
) -> Bool {
  is_needed = rule.protects(proposal)
    or (rule.is_affected_by(proposal) and is_in_use(rule, open, now, moment))

  is_needed and in_service(rule, open, proposal, now, moment) < rule.min_available
}

// How many of the rule's units would be available then.
pub spec fn in_service(
  rule: EquipmentRule,
  open: [Permit],
  proposal: Work,
  now: Moment,
  moment: Moment,
) -> Int {
  rule.units.count(
    unit => not (proposal.disables.has(unit) or is_disabled(unit, open, now, moment))
  )
}

// Whether the open work leaves too few units then, with nothing proposed.
spec fn is_too_few(rule: EquipmentRule, open: [Permit], now: Moment, moment: Moment) -> Bool {
  rule.units.count(unit => not is_disabled(unit, open, now, moment)) < rule.min_available
}

// Whether some open work has the unit out of service then.
spec fn is_disabled(unit: Name, open: [Permit], now: Moment, moment: Moment) -> Bool {
  any permit in open {
    permit.work.hours.span(now).covers(moment) and permit.work.disables.has(unit)
  }
}

// Whether some open work needs the rule's equipment then.
spec fn is_in_use(rule: EquipmentRule, open: [Permit], now: Moment, moment: Moment) -> Bool {
  any permit in open {
    permit.work.hours.span(now).covers(moment) and rule.protects(permit.work)
  }
}

// ## One rule's supply

// One rule's equipment over time. It's short when there's demand, and too few units are available.
pub type Supply {
  required: Int,
  outages: List<List<Span>>,  // for each unit, when it's out of service
  demand: List<Span>,         // when the rule has to be met
}

// The supply as it would be whenever the proposal was carried out.
pub fn Supply.for_proposal(
  rule: EquipmentRule,
  open: [Permit],
  proposal: Work,
  now: Moment,
) -> Supply {
  claim every moment: Moment {
    if always.covers(moment) {
      result.is_short(moment) == breaks_rule(rule, open, proposal, now, moment)
        and result.available(moment) == in_service(rule, open, proposal, now, moment)
    }
  }

  Supply {
    required: rule.min_available,
    outages: rule.units.map(unit => outages_of(unit, open, proposal, now)),
    demand: demand_for(rule, open, proposal, now),
  }
}

fn outages_of(unit: Name, open: [Permit], proposal: Work, now: Moment) -> List<Span> {
  claim every moment: Moment {
    if always.covers(moment) {
      result.any(span => span.covers(moment))
        == (proposal.disables.has(unit) or is_disabled(unit, open, now, moment))
    }
  }

  if proposal.disables.has(unit) { [always] } else { recorded_outages(unit, open, now) }
}

fn recorded_outages(unit: Name, open: [Permit], now: Moment) -> List<Span> {
  claim every moment: Moment {
    result.any(span => span.covers(moment)) == is_disabled(unit, open, now, moment)
  }

  spans_where(open, now, work => work.disables.has(unit))
}

// A proposal that doesn't need the equipment itself still mustn't take it from work that does.
fn demand_for(rule: EquipmentRule, open: [Permit], proposal: Work, now: Moment) -> List<Span> {
  if rule.protects(proposal) { return [always] }
  if not rule.is_affected_by(proposal) { return [] }
  spans_where(open, now, work => rule.protects(work))
}

fn spans_where(open: [Permit], now: Moment, is_wanted: fn(Work) -> Bool) -> List<Span> {
  open.filter_map(permit => if is_wanted(permit.work) { permit.work.hours.span(now) } else { none })
}

// A unit that several jobs disable is missing only once.
pub fn Supply.available(self, moment: Moment) -> Int {
  @outages.count(spans => not spans.any(span => span.covers(moment)))
}

fn Supply.is_short(self, moment: Moment) -> Bool {
  @demand.any(span => span.covers(moment)) and @available(moment) < @required
}

// When too few units are available, in order.
pub fn Supply.short_spans(self) -> List<Span> {
  claim every moment: Moment { result.any(span => span.covers(moment)) == @is_short(moment) }
  claim is_in_order(result)

  changes = @changes()
  var spans = List<Span>()

  for index, change in changes {
    invariant every moment: Moment {
      spans.any(span => span.covers(moment))
        == (@is_short(moment) and (index == changes.size or moment < changes[index]))
    }

    spec stretch = Span { from: change, until: changes.get(index + 1) }
    prove every moment: Moment {
      if stretch.covers(moment) { @is_short(moment) == @is_short(change) }
    } by {
      stays_the_same(self, changes, change, moment)
    }

    if @is_short(change) {
      spans.push(Span { from: change, until: changes.get(index + 1) })
    }
  }

  spans
}

pub spec fn is_in_order(spans: [Span]) -> Bool {
  every i in 0..spans.size {
    every j in 0..i { spans[j].from < spans[i].from }
  }
}

// Every moment at which an outage or a demand begins or ends, in order.
fn Supply.changes(self) -> List<Moment> {
  claim every i in 0..result.size {
    every j in 0..i { result[j] < result[i] }
  }

  claim has_ends(result, @demand) and every spans in @outages { has_ends(result, spans) }

  var moments = List<Moment>()
  add_ends(edit moments, @demand)
  for spans in @outages { add_ends(edit moments, spans) }

  moments.sort()
  moments.dedup()
  moments
}

spec fn has_ends(moments: [Moment], spans: [Span]) -> Bool {
  every span in spans {
    moments.has(span.from) and (span.until is not some(end) or moments.has(end))
  }
}

fn add_ends(edit moments: List<Moment>, spans: [Span]) {
  claim has_ends(moments, spans) and every moment in old moments { moments.has(moment) }

  for span in spans {
    moments.push(span.from)
    if span.until is some(end) { moments.push(end) }
  }
}

// From one change until the next, the supply is either short throughout or not at all.
proof fn stays_the_same(supply: Supply, changes: [Moment], from: Moment, to: Moment) {
  require has_ends(changes, supply.demand),
    every spans in supply.outages { has_ends(changes, spans) }
  require from <= to, every change in changes { change <= from or change > to }

  claim supply.is_short(from) == supply.is_short(to)
}

// ## For the board

// When the open work leaves one rule short. During a permit's own hours, it makes no difference
// whether it's counted as the proposal or as open work, so one of these serves for every permit.
pub type Timeline {
  rule: EquipmentRule,
  spans: List<Span>,
  spans_in_use: List<Span>,  // the parts of those when some open work needs the equipment
}

pub fn Timeline.new(rule: EquipmentRule, open: [Permit], now: Moment) -> Timeline {
  claim result.describes(rule, open, now)

  in_use = spans_where(open, now, work => rule.protects(work))
  Timeline {
    rule,
    spans: short_during([always], rule, open, now),
    spans_in_use: short_during(in_use, rule, open, now),
  }
}

// The parts of `demand` for which the open work leaves too few units.
fn short_during(demand: [Span], rule: EquipmentRule, open: [Permit], now: Moment) -> List<Span> {
  claim every moment: Moment {
    result.any(span => span.covers(moment))
      == (demand.any(span => span.covers(moment)) and is_too_few(rule, open, now, moment))
  }

  outages = rule.units.map(unit => recorded_outages(unit, open, now))
  Supply { required: rule.min_available, outages, demand }.short_spans()
}

pub spec fn Timeline.describes(self, rule: EquipmentRule, open: [Permit], now: Moment) -> Bool {
  @rule == rule and every moment: Moment {
    if always.covers(moment) {
      @spans.any(span => span.covers(moment)) == is_too_few(rule, open, now, moment)
        and @spans_in_use.any(span => span.covers(moment))
          == (is_too_few(rule, open, now, moment) and is_in_use(rule, open, now, moment))
    }
  }
}

// Whether advice on the work would have a shortage under this rule. It has to be some of the open
// work that this was made from.
pub fn Timeline.is_short_for(self, work: Work, now: Moment) -> Bool {
  active = work.hours.span(now)
  if @rule.protects(work) { return @spans.any(span => span.overlaps(active)) }
  @rule.is_affected_by(work) and @spans_in_use.any(span => span.overlaps(active))
}

pub proof fn timeline_serves(
  timeline: Timeline,
  rule: EquipmentRule,
  open: [Permit],
  others: [Permit],
  permit: Permit,
  now: Moment,
) {
  require timeline.describes(rule, open, now), open.has(permit)
  require every other in others { open.has(other) }
  require every other in open { other == permit or others.has(other) }

  claim timeline.is_short_for(permit.work, now) == any moment: Moment {
    permit.work.hours.span(now).covers(moment)
      and breaks_rule(rule, others, permit.work, now, moment)
  }

  prove every moment: Moment {
    if permit.work.hours.span(now).covers(moment) {
      (in_service(rule, others, permit.work, now, moment) < rule.min_available)
        == is_too_few(rule, open, now, moment)
    }
  }
}
