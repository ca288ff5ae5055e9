// Counts the conflicts of many open permits at once. Advising on each in turn would work out the
// equipment's supply thousands of times, which takes minutes on a full register.
part of advice

// Returns a count for each of the chosen permits, which are some of the open ones.
pub fn count_conflicts(site: Site, open: [Permit], chosen: [Permit], now: Moment) -> List<Int> {
  shortfalls = site.equipment_rules.map(rule => Shortfall(rule, open, now))
  chosen.map(permit => {
    shortages = shortfalls.count(shortfall => shortfall.holds_up(permit.work, now))
    shortages + count_clashes(site, open, permit, now)
  })
}

fn count_clashes(site: Site, open: [Permit], permit: Permit, now: Moment) -> Int {
  job = permit.work.job else return 0
  span = permit.work.hours.span(now)
  open.count(other => {
    other.work.job is some(other_job)
      and other.work.hours.span(now).overlaps(span)
      and rule_against(site, job, other_job) is not none
      and other.id != permit.id
  })
}
