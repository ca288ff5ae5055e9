// Counts the conflicts of many open permits at once. Advising on each in turn would work out the
// equipment's supply thousands of times, which takes minutes on a full register.
part of advice

// Returns a count for each of the chosen permits, which are some of the open ones.
pub fn count_conflicts(site: Site, open: [Permit], chosen: [Permit], now: Moment) -> List<Int> {
  proved require has_distinct_ids(open), every permit in chosen { open.has(permit) }

  claim result.size == chosen.size
  claim every i in 0..chosen.size { result[i] == conflict_count(site, open, chosen[i], now) }

  timelines = site.equipment_rules.map(rule => Timeline(rule, open, now))
  chosen.map(permit => {
    count_shortages(site, open, timelines, permit, now) + count_clashes(site, open, permit, now)
  })
}

fn count_shortages(
  site: Site,
  open: [Permit],
  timelines: [Timeline],
  permit: Permit,
  now: Moment,
) -> Int {
  spec rules = site.equipment_rules
  proved require has_distinct_ids(open), open.has(permit), timelines.size == rules.size
  proved require every i in 0..rules.size { timelines[i].describes(rules[i], open, now) }

  spec others = others_of(permit, open)
  claim result == rules.count(rule => runs_short(rule, others, permit.work, now))

  prove every i in 0..rules.size {
    timelines[i].is_short_for(permit.work, now) == runs_short(rules[i], others, permit.work, now)
  } by {
    equipment.timeline_serves(timelines[i], rules[i], open, others, permit, now)
  }

  timelines.count(timeline => timeline.is_short_for(permit.work, now))
}

fn count_clashes(site: Site, open: [Permit], permit: Permit, now: Moment) -> Int {
  claim result
    == others_of(permit, open).count(other => clashes_with(site, permit.work, other.work, now))

  job = permit.work.job else return 0
  span = permit.work.hours.span(now)
  open.count(other => {
    other.work.job is some(other_job)
      and other.work.hours.span(now).overlaps(span)
      and rule_against(site, job, other_job) is not none
      and other.id != permit.id
  })
}

pub spec fn conflict_count(site: Site, open: [Permit], permit: Permit, now: Moment) -> Int {
  others = others_of(permit, open)
  site.equipment_rules.count(rule => runs_short(rule, others, permit.work, now))
    + others.count(other => clashes_with(site, permit.work, other.work, now))
}

spec fn others_of(permit: Permit, open: [Permit]) -> [Permit] {
  open.filter(other => other.id != permit.id)
}

// **As in a repeat.** That's the number of conflicts in the advice on the permit's own work.
pub proof fn count_is_advised(site: Site, open: [Permit], permit: Permit, now: Moment) {
  claim if advise(
    site,
    open.filter(other => other.id != permit.id),
    permit.work,
    now,
  ) returns advice {
    advice.conflicts.size == conflict_count(site, open, permit, now)
  }
}
