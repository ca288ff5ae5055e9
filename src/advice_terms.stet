// The terms that the claims in advice.stet use.
part of advice

// ## Conflicts

spec fn is_forbidden(site: Site, proposal: Work, other: Work) -> Bool {
  proposal.job is some(a) and other.job is some(b) and broken_rule(site, a, b) is not none
}

spec fn clashes_with(site: Site, proposal: Work, other: Work, now: Moment) -> Bool {
  is_forbidden(site, proposal, other) and other.hours.span(now).overlaps(proposal.hours.span(now))
}

spec fn runs_short(rule: EquipmentRule, open: [Permit], proposal: Work, now: Moment) -> Bool {
  any moment: Moment {
    proposal.hours.span(now).covers(moment) and breaks_rule(rule, open, proposal, now, moment)
  }
}

// ## What a conflict says

spec fn lists_clashes(
  listed: [Conflict],
  site: Site,
  open: [Permit],
  proposal: Work,
  now: Moment,
) -> Bool {
  clashing = open.filter(permit => clashes_with(site, proposal, permit.work, now))
  listed.size == clashing.size
    and every i in 0..listed.size { tells_clash(listed[i], site, clashing[i], proposal) }
}

spec fn tells_clash(conflict: Conflict, site: Site, permit: Permit, proposal: Work) -> Bool {
  conflict is :clash(clash)
    and clash.id == permit.id
    and permit.work.job == clash.job
    and clash.hours == permit.work.hours
    and proposal.job is some(job)
    and broken_rule(site, job, clash.job) == clash.rule
}

spec fn lists_shortages(
  listed: [Conflict],
  rules: [EquipmentRule],
  open: [Permit],
  proposal: Work,
  now: Moment,
) -> Bool {
  broken = rules.filter(rule => runs_short(rule, open, proposal, now))
  listed.size == broken.size
    and every i in 0..listed.size { tells_shortage(listed[i], broken[i], open, proposal, now) }
}

spec fn tells_shortage(
  conflict: Conflict,
  rule: EquipmentRule,
  open: [Permit],
  proposal: Work,
  now: Moment,
) -> Bool {
  conflict is :shortage(shortage)
    and shortage.rule == rule.name
    and shortage.required == rule.min_available
    and is_first_short(rule, open, proposal, now, shortage.at)
    and shortage.available == in_service(rule, open, proposal, now, shortage.at)
    and shortage.causes == ids_with_a_part(rule, open, proposal, now, shortage.at)
}

spec fn is_first_short(
  rule: EquipmentRule,
  open: [Permit],
  proposal: Work,
  now: Moment,
  first: Moment,
) -> Bool {
  proposal.hours.span(now).covers(first)
    and breaks_rule(rule, open, proposal, now, first)
    and every moment: Moment {
      if proposal.hours.start <= moment < first {
        not breaks_rule(rule, open, proposal, now, moment)
      }
    }
}

// The work that's active then, and either disables one of the units, or needs them when the
// proposal itself doesn't.
spec fn ids_with_a_part(
  rule: EquipmentRule,
  open: [Permit],
  proposal: Work,
  now: Moment,
  moment: Moment,
) -> [Name] {
  open
    .filter(permit => {
      permit.work.hours.span(now).covers(moment)
        and (rule.is_affected_by(permit.work)
          or (rule.protects(permit.work) and not rule.protects(proposal)))
    })
    .map(permit => permit.id)
}

// ## Windows

spec fn stands_in_way(
  site: Site,
  proposal: Work,
  other: Work,
  now: Moment,
  moment: Moment,
) -> Bool {
  is_forbidden(site, proposal, other) and other.hours.span(now).covers(moment)
}

spec fn breaks_any(
  rules: [EquipmentRule],
  open: [Permit],
  proposal: Work,
  now: Moment,
  moment: Moment,
) -> Bool {
  rules.any(rule => breaks_rule(rule, open, proposal, now, moment))
}

// Whether the proposal could be put off to these hours, and have no conflict at any moment.
spec fn is_window(site: Site, open: [Permit], proposal: Work, now: Moment, hours: Hours) -> Bool {
  is_postponement(proposal.hours, hours, now) and every moment: Moment {
    if hours.start <= moment < hours.end {
      not breaks_any(site.equipment_rules, open, proposal, now, moment)
        and not open.any(permit => stands_in_way(site, proposal, permit.work, now, moment))
    }
  }
}

spec fn is_postponement(from: Hours, to: Hours, now: Moment) -> Bool {
  earliest = if from.have_ended(now) { now } else { from.start }
  to.start >= earliest and to.end - to.start == from.end - from.start
}

// **Not in the past.** A window that isn't the proposal's own hours doesn't start before now.
pub proof fn window_is_not_past(site: Site, open: [Permit], proposal: Work, now: Moment) {
  claim if advise(site, open, proposal, now) returns advice {
    advice.window is not some(window) or window == proposal.hours or window.start >= now
  }

  // Whatever was active in the past still is, so if such a window is clear, so are those hours.
  prove every window: Hours {
    if window.start < now and is_window(site, open, proposal, now, window) {
      is_window(site, open, proposal, now, proposal.hours)
    }
  }
}

spec fn is_busy(busy: [Span], moment: Moment) -> Bool { busy.any(span => span.covers(moment)) }

spec fn is_free(busy: [Span], hours: Hours) -> Bool {
  every moment: Moment {
    if hours.start <= moment < hours.end { not is_busy(busy, moment) }
  }
}
