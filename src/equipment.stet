// Whether enough safety equipment stays available.
import ./hours { Span, always }
import ./names { Name }
import ./site { EquipmentRule }
import ./work { Permit, Work }

// One rule's equipment over time, as it would be whenever the proposal was carried out.
pub type Supply {
  required: Int,
  outages: List<List<Span>>,  // for each unit, when it's out of service
  demand: List<Span>,         // when the proposal has to meet the rule
}

pub fn Supply.new(rule: EquipmentRule, open: [Permit], proposal: Work, now: Moment) -> Supply {
  Supply {
    required: rule.min_available,
    outages: rule.units.map(unit => outages_of(unit, open, proposal, now)),
    demand: demand_for(rule, open, proposal, now),
  }
}

fn outages_of(unit: Name, open: [Permit], proposal: Work, now: Moment) -> List<Span> {
  if proposal.disables.has(unit) { return [always] }
  spans_where(open, now, work => work.disables.has(unit))
}

// A proposal that doesn't need the equipment itself still mustn't take it from work that does.
fn demand_for(rule: EquipmentRule, open: [Permit], proposal: Work, now: Moment) -> List<Span> {
  if rule.protects(proposal) { return [always] }
  if not rule.is_affected_by(proposal) { return [] }
  spans_where(open, now, work => rule.protects(work))
}

fn spans_where(open: [Permit], now: Moment, is_wanted: fn(Work) -> Bool) -> List<Span> {
  var spans = List<Span>()
  for permit in open {
    if is_wanted(permit.work) { spans.push(permit.work.hours.span(now)) }
  }

  spans
}

// A unit that several jobs disable is missing only once.
pub fn Supply.available(self, moment: Moment) -> Int {
  @outages.count(spans => not spans.any(span => span.covers(moment)))
}

fn Supply.is_short(self, moment: Moment) -> Bool {
  @demand.any(span => span.covers(moment)) and @available(moment) < @required
}

// When too few units are available, in order.
pub fn Supply.short_spans(self) -> List<Span> {
  changes = @changes()
  var spans = List<Span>()
  for index, change in changes {
    if @is_short(change) {
      spans.push(Span { from: change, until: changes.get(index + 1) })
    }
  }

  spans
}

// Every moment at which an outage or a demand begins or ends, in order.
fn Supply.changes(self) -> List<Moment> {
  var moments = List<Moment>()
  add_ends(edit moments, @demand)
  for spans in @outages { add_ends(edit moments, spans) }

  moments.sort()
  moments.dedup()
  moments
}

fn add_ends(edit moments: List<Moment>, spans: [Span]) {
  for span in spans {
    moments.push(span.from)
    if span.until is some(end) { moments.push(end) }
  }
}
