// The terms that the claims in advice.stet use.
part of advice

// ## Conflicts

spec fn is_forbidden(site: Site, proposal: Work, other: Work) -> Bool {
  proposal.job is some(a) and other.job is some(b) and broken_rule(site, a, b) is not none
}

spec fn clashes_with(site: Site, proposal: Work, other: Work, now: Moment) -> Bool {
  is_forbidden(site, proposal, other) and other.hours.span(now).overlaps(proposal.hours.span(now))
}

spec fn runs_short(rule: EquipmentRule, open: [Permit], proposal: Work, now: Moment) -> Bool {
  any moment: Moment {
    proposal.hours.span(now).covers(moment) and breaks_rule(rule, open, proposal, now, moment)
  }
}

// **Either order.** A clash between two jobs is found whichever one is proposed first.
pub proof fn clash_is_mutual(site: Site, a: Work, b: Work, now: Moment) {
  claim clashes_with(site, a, b, now) == clashes_with(site, b, a, now)

  if a.job is some(job_a) and b.job is some(job_b) { clashes.order_is_ignored(site, job_a, job_b) }
}

// ## Windows

spec fn stands_in_way(
  site: Site,
  proposal: Work,
  other: Work,
  now: Moment,
  moment: Moment,
) -> Bool {
  is_forbidden(site, proposal, other) and other.hours.span(now).covers(moment)
}

spec fn breaks_any(
  rules: [EquipmentRule],
  open: [Permit],
  proposal: Work,
  now: Moment,
  moment: Moment,
) -> Bool {
  rules.any(rule => breaks_rule(rule, open, proposal, now, moment))
}

// Whether the proposal could be put off to these hours, and have no conflict at any moment.
spec fn is_window(site: Site, open: [Permit], proposal: Work, now: Moment, hours: Hours) -> Bool {
  is_postponement(proposal.hours, hours, now) and every moment: Moment {
    if hours.start <= moment < hours.end {
      not breaks_any(site.equipment_rules, open, proposal, now, moment)
        and not open.any(permit => stands_in_way(site, proposal, permit.work, now, moment))
    }
  }
}

spec fn is_postponement(from: Hours, to: Hours, now: Moment) -> Bool {
  earliest = if from.have_ended(now) { now } else { from.start }
  to.start >= earliest and to.end - to.start == from.end - from.start
}

spec fn is_busy(busy: [Span], moment: Moment) -> Bool { busy.any(span => span.covers(moment)) }

spec fn is_free(busy: [Span], hours: Hours) -> Bool {
  every moment: Moment {
    if hours.start <= moment < hours.end { not is_busy(busy, moment) }
  }
}
