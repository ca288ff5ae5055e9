// Checks a proposal against all the work that's open.
import ./clashes { rule_against }
import ./equipment { Supply }
import ./hours { Hours, Span, first_gap }
import ./names { Name }
import ./site { EquipmentRule, Site }
import ./work { Job, Permit, Work }

pub data Clash { id: Name, rule: Name, job: Job, hours: Hours }

// The first moment at which too few units would be available.
pub data Shortage {
  rule: Name,
  required: Int,
  available: Int,
  at: Moment,
  causes: List<Name>,  // the open work that has a part in it
}

pub type Conflict = shortage(Shortage) | clash(Clash)

pub data Advice {
  as_of: Moment,
  // one for each equipment rule that's broken, and each job that clashes
  conflicts: List<Conflict>,
  window: Hours?,  // the first clear period that's as long as the proposal
}

// What stands in a proposal's way: its conflicts, and all the times at which it would have any.
type Obstacles { conflicts: List<Conflict> = [], busy: List<Span> = [] }

pub fn advise(site: Site, open: [Permit], proposal: Work, now: Moment) -> Advice {
  var obstacles = Obstacles {}
  for rule in site.equipment_rules { obstacles.add_shortage(rule, open, proposal, now) }
  for permit in open { obstacles.add_clash(site, permit, proposal, now) }

  Obstacles { conflicts, busy } = take obstacles
  Advice { as_of: now, conflicts, window: first_window(busy, proposal.hours, now) }
}

// Work can be recorded after its hours have ended, but it can't be done then.
fn first_window(take busy: List<Span>, hours: Hours, now: Moment) -> Hours? {
  if not hours.have_ended(now) { return first_gap(busy, hours) }
  first_gap(busy, try Hours.starting_at(now, hours.end - hours.start))
}

fn Obstacles.add_clash(edit self, site: Site, permit: Permit, proposal: Work, now: Moment) {
  job = permit.work.job else return
  rule = rule_against(site, proposal.job else return, job) else return
  span = permit.work.hours.span(now)
  @busy.push(span)
  if span.overlaps(proposal.hours.span(now)) {
    @conflicts.push(:clash(Clash { id: permit.id, rule: rule.name, job, hours: permit.work.hours }))
  }
}

fn Obstacles.add_shortage(
  edit self,
  rule: EquipmentRule,
  open: [Permit],
  proposal: Work,
  now: Moment,
) {
  supply = Supply(rule, open, proposal, now)
  short_spans = supply.short_spans()
  @busy.extend(short_spans)

  wanted = proposal.hours.span(now)
  first = short_spans.first_where(span => span.overlaps(wanted)) else return
  at = max(first.from, wanted.from)
  @conflicts.push(:shortage(Shortage {
    rule: rule.name,
    required: rule.min_available,
    available: supply.available(at),
    at,
    causes: causes_at(at, rule, open, proposal, now),
  }))
}

// Open work has a part if it disables some of the units, or is why the rule binds the proposal.
fn causes_at(
  moment: Moment,
  rule: EquipmentRule,
  open: [Permit],
  proposal: Work,
  now: Moment,
) -> List<Name> {
  open.filter_map(permit => {
    work = permit.work
    has_part = rule.is_affected_by(work) or (rule.protects(work) and not rule.protects(proposal))
    if has_part and work.hours.span(now).covers(moment) { permit.id } else { none }
  })
}
