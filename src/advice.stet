// Checks a proposal against all the work that's open.
part advice_terms, advice_order, advice_counts

import ./clashes { broken_rule, rule_against }
import ./equipment { Timeline, Supply, breaks_rule, in_service }
import ./hours { Hours, Span, always, first_gap }
import ./names { Name }
import ./site { EquipmentRule, Site }
import ./work { Job, Permit, Work, has_distinct_ids }

pub data Clash { id: Name, rule: Name, job: Job, hours: Hours }

// The first moment at which too few units would be available.
pub data Shortage {
  rule: Name,
  required: Int,
  available: Int,
  at: Moment,
  causes: List<Name>,  // the open work that has a part in it
}

pub type Conflict = shortage(Shortage) | clash(Clash)

pub data Advice {
  as_of: Moment,
  conflicts: List<Conflict>,
  window: Hours?,  // the first clear period that's as long as the proposal
}

// What stands in a proposal's way: its conflicts, and all the times at which it would have any.
type Obstacles { conflicts: List<Conflict> = [], busy: List<Span> = [] }

pub fn advise(site: Site, open: [Permit], proposal: Work, now: Moment) -> Advice {
  // **No false clearance.** There's one conflict for each equipment rule that would be broken at
  // any moment of the proposal, and one for each open job that clashes with it.
  claim result.conflicts.size
    == site.equipment_rules.count(rule => runs_short(rule, open, proposal, now))
      + open.count(permit => clashes_with(site, proposal, permit.work, now))

  // **What they say.** The shortages come first, in the site's order, and then the clashes.
  spec shortages = site.equipment_rules.count(rule => runs_short(rule, open, proposal, now))
  claim lists_shortages(result.conflicts[..shortages], site.equipment_rules, open, proposal, now)
  claim lists_clashes(result.conflicts[shortages..], site, open, proposal, now)
  claim result.as_of == now

  // **The window.** It's clear, and if any hours are, it starts no later than they do.
  claim if result.window is some(window) { is_window(site, open, proposal, now, window) }
  claim every hours: Hours {
    if is_window(site, open, proposal, now, hours) {
      result.window is some(window) and window.start <= hours.start
    }
  }

  var obstacles = Obstacles {}
  for done, rule in site.equipment_rules {
    invariant lists_shortages(
      obstacles.conflicts,
      site.equipment_rules[..done],
      open,
      proposal,
      now,
    )
    invariant every moment: Moment {
      if always.covers(moment) {
        is_busy(obstacles.busy, moment)
          == breaks_any(site.equipment_rules[..done], open, proposal, now, moment)
      }
    }

    obstacles.add_shortage(rule, open, proposal, now)
  }

  for done, permit in open {
    // Each permit so far that clashes has added one conflict, and its busy time.
    invariant obstacles.conflicts.size
      == shortages + open[..done].count(other => clashes_with(site, proposal, other.work, now))
    invariant every moment: Moment {
      if always.covers(moment) {
        is_busy(obstacles.busy, moment)
          == (breaks_any(site.equipment_rules, open, proposal, now, moment)
            or open[..done].any(other => stands_in_way(site, proposal, other.work, now, moment)))
      }
    }

    obstacles.add_clash(site, permit, proposal, now)
  }

  Obstacles { conflicts, busy } = take obstacles
  Advice { as_of: now, conflicts, window: first_window(busy, proposal.hours, now) }
}

// Work can be recorded after its hours have ended, but it can't be done then.
fn first_window(take busy: List<Span>, hours: Hours, now: Moment) -> Hours? {
  claim if result is some(window) {
    is_postponement(hours, window, now) and is_free(old busy, window)
  }

  claim every other: Hours {
    if is_postponement(hours, other, now) and is_free(old busy, other) {
      result is some(window) and window.start <= other.start
    }
  }

  if not hours.have_ended(now) { return first_gap(busy, hours) }
  first_gap(busy, try Hours.starting_at(now, hours.end - hours.start))
}

fn Obstacles.add_clash(edit self, site: Site, permit: Permit, proposal: Work, now: Moment) {
  claim @conflicts.size == old @conflicts.size + Int(clashes_with(site, proposal, permit.work, now))
  claim (old @conflicts).is_prefix_of(@conflicts)
  claim if @conflicts.get((old @conflicts).size) is some(added) {
    tells_clash(added, site, permit, proposal)
  }

  claim every moment: Moment {
    is_busy(@busy, moment)
      == (is_busy(old @busy, moment) or stands_in_way(site, proposal, permit.work, now, moment))
  }

  job = permit.work.job else return
  rule = rule_against(site, proposal.job else return, job) else return
  span = permit.work.hours.span(now)
  @busy.push(span)
  if span.overlaps(proposal.hours.span(now)) {
    @conflicts.push(:clash(Clash { id: permit.id, rule: rule.name, job, hours: permit.work.hours }))
  }
}

fn Obstacles.add_shortage(
  edit self,
  rule: EquipmentRule,
  open: [Permit],
  proposal: Work,
  now: Moment,
) {
  claim @conflicts.size == old @conflicts.size + Int(runs_short(rule, open, proposal, now))
  claim (old @conflicts).is_prefix_of(@conflicts)
  claim if @conflicts.get((old @conflicts).size) is some(added) {
    tells_shortage(added, rule, open, proposal, now)
  }

  claim every moment: Moment {
    if always.covers(moment) {
      is_busy(@busy, moment)
        == (is_busy(old @busy, moment) or breaks_rule(rule, open, proposal, now, moment))
    }
  }

  supply = Supply.for_proposal(rule, open, proposal, now)
  short_spans = supply.short_spans()
  @busy.extend(short_spans)

  wanted = proposal.hours.span(now)
  first = short_spans.first_where(span => span.overlaps(wanted)) else return
  at = max(first.from, wanted.from)
  @conflicts.push(:shortage(Shortage {
    rule: rule.name,
    required: rule.min_available,
    available: supply.available(at),
    at,
    causes: causes_at(at, rule, open, proposal, now),
  }))
}

// Open work has a part if it disables some of the units, or is why the rule binds the proposal.
fn causes_at(
  moment: Moment,
  rule: EquipmentRule,
  open: [Permit],
  proposal: Work,
  now: Moment,
) -> List<Name> {
  claim result == ids_with_a_part(rule, open, proposal, now, moment)

  open.filter_map(permit => {
    work = permit.work
    has_part = rule.is_affected_by(work) or (rule.protects(work) and not rule.protects(proposal))
    if has_part and work.hours.span(now).covers(moment) { permit.id } else { none }
  })
}
