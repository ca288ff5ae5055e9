// When two jobs endanger each other.
import ./geometry { is_within }
import ./site { ClashRule, Site }
import ./work { Job, Work }

// Returns the first rule that forbids these two from running together.
pub fn broken_rule(site: Site, a: Work, b: Work, now: Moment) -> read ClashRule? {
  if not a.hours.span(now).overlaps(b.hours.span(now)) { return none }
  site.clash_rules.first_where(rule => forbids(rule, a.job, b.job))
}

fn forbids(rule: ClashRule, a: Job, b: Job) -> Bool {
  rule.is_between(a.kind, b.kind) and is_within(a.at, b.at, rule.distance)
}

// **Either order.** A clash between two jobs is found whichever one is proposed first.
pub proof fn order_is_ignored(site: Site, a: Work, b: Work, now: Moment) {
  claim (broken_rule(site, a, b, now) is none) == (broken_rule(site, b, a, now) is none)
}
