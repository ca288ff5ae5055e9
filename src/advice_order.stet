// Proves that it doesn't matter which of two jobs is proposed first.
part of advice

// **Either order.** A clash between two jobs is found whichever one is proposed first.
pub proof fn clash_is_mutual(site: Site, a: Work, b: Work, now: Moment) {
  claim clashes_with(site, a, b, now) == clashes_with(site, b, a, now)

  if a.job is some(job_a) and b.job is some(job_b) { clashes.order_is_ignored(site, job_a, job_b) }
}

// **Either order, with equipment.** Whatever else is open, an equipment rule is reported to at
// least one of two supervisors in one order exactly if it is in the other.
pub proof fn shortage_is_mutual(
  rule: EquipmentRule,
  open: [Permit],
  a: Permit,
  b: Permit,
  with_a: [Permit],
  with_b: [Permit],
  now: Moment,
) {
  require is_added(a, open, with_a), is_added(b, open, with_b)

  claim (runs_short(rule, open, a.work, now) or runs_short(rule, with_a, b.work, now))
    == (runs_short(rule, open, b.work, now) or runs_short(rule, with_b, a.work, now))

  prove every moment: Moment {
    (is_warned(rule, open, a.work, now, moment) or is_warned(rule, with_a, b.work, now, moment))
      == (is_warned(rule, open, b.work, now, moment)
        or is_warned(rule, with_b, a.work, now, moment))
  } by {
    warning_survives_swap(rule, open, a, b, with_a, with_b, now, moment)
    warning_survives_swap(rule, open, b, a, with_b, with_a, now, moment)
  }
}

// **No way round.** Two jobs that aren't both cleared in one order aren't in the other either.
pub proof fn clearance_ignores_order(
  site: Site,
  open: [Permit],
  a: Permit,
  b: Permit,
  with_a: [Permit],
  with_b: [Permit],
  now: Moment,
) {
  require is_added(a, open, with_a), is_added(b, open, with_b)

  claim if advise(site, open, a.work, now) returns a_first
      and advise(site, with_a, b.work, now) returns b_second
      and advise(site, open, b.work, now) returns b_first
      and advise(site, with_b, a.work, now) returns a_second {
    (a_first.conflicts.is_empty() and b_second.conflicts.is_empty())
      == (b_first.conflicts.is_empty() and a_second.conflicts.is_empty())
  }

  clash_is_mutual(site, a.work, b.work, now)
  prove every rule in site.equipment_rules {
    (runs_short(rule, open, a.work, now) or runs_short(rule, with_a, b.work, now))
      == (runs_short(rule, open, b.work, now) or runs_short(rule, with_b, a.work, now))
  } by {
    shortage_is_mutual(rule, open, a, b, with_a, with_b, now)
  }
}

// The register is in the order of its ids, so the new permit may be anywhere in it.
spec fn is_added(added: Permit, before: [Permit], after: [Permit]) -> Bool {
  after.has(added)
    and (every permit in before { after.has(permit) })
    and every permit in after { permit == added or before.has(permit) }
}

spec fn is_warned(
  rule: EquipmentRule,
  open: [Permit],
  proposal: Work,
  now: Moment,
  moment: Moment,
) -> Bool {
  proposal.hours.span(now).covers(moment) and breaks_rule(rule, open, proposal, now, moment)
}

proof fn warning_survives_swap(
  rule: EquipmentRule,
  open: [Permit],
  a: Permit,
  b: Permit,
  with_a: [Permit],
  with_b: [Permit],
  now: Moment,
  moment: Moment,
) {
  require is_added(a, open, with_a), is_added(b, open, with_b)

  claim if is_warned(rule, open, a.work, now, moment)
      or is_warned(rule, with_a, b.work, now, moment) {
    is_warned(rule, open, b.work, now, moment) or is_warned(rule, with_b, a.work, now, moment)
  }

  a_alone = in_service(rule, open, a.work, now, moment)
  b_alone = in_service(rule, open, b.work, now, moment)
  a_second = in_service(rule, with_b, a.work, now, moment)
  b_second = in_service(rule, with_a, b.work, now, moment)
  is_a_active = a.work.hours.span(now).covers(moment)
  is_b_active = b.work.hours.span(now).covers(moment)
  prove a_second <= a_alone
  prove if not is_a_active or not rule.is_affected_by(a.work) { b_second == b_alone }
  prove if is_a_active and is_b_active { a_second == b_second }
}
