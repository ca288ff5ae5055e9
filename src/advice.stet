// Checks a proposal against all the work that's open.
import ./clashes { broken_rule }
import ./names { Name }
import ./site { Site }
import ./work { Permit, Work }

pub data Clash { permit: Permit, rule: Name }

pub data Advice { as_of: Moment, clashes: List<Clash> }

pub fn advise(site: Site, open: [Permit], proposal: Work, now: Moment) -> Advice {
  Advice { as_of: now, clashes: find_clashes(site, open, proposal, now) }
}

fn find_clashes(site: Site, open: [Permit], proposal: Work, now: Moment) -> List<Clash> {
  var clashes = List<Clash>()
  for permit in open {
    if broken_rule(site, proposal, permit.work, now) is some(rule) {
      clashes.push(Clash { permit, rule: rule.name })
    }
  }

  clashes
}
