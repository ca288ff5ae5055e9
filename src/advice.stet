// Checks a proposal against all the work that's open.
import ./clashes { broken_rule }
import ./equipment { Supply }
import ./hours { Hours }
import ./names { Name }
import ./site { EquipmentRule, Site }
import ./work { Job, Permit, Work }

pub data Clash { id: Name, rule: Name, job: Job, hours: Hours }

// The first moment at which too few units would be available.
pub data Shortage {
  rule: Name,
  required: Int,
  available: Int,
  at: Moment,
  causes: List<Name>,  // the open work that has a part in it
}

pub type Conflict = shortage(Shortage) | clash(Clash)

// There's a conflict for each equipment rule that would be broken, and then for each job that
// clashes.
pub data Advice { as_of: Moment, conflicts: List<Conflict> }

pub fn advise(site: Site, open: [Permit], proposal: Work, now: Moment) -> Advice {
  var conflicts = List<Conflict>()
  for rule in site.equipment_rules {
    if find_shortage(rule, open, proposal, now) is some(shortage) {
      conflicts.push(:shortage(shortage))
    }
  }

  for permit in open {
    if permit.work.job is some(job)
        and broken_rule(site, proposal, permit.work, now) is some(rule) {
      conflicts.push(:clash(Clash {
        id: permit.id,
        rule: rule.name,
        job,
        hours: permit.work.hours,
      }))
    }
  }

  Advice { as_of: now, conflicts }
}

fn find_shortage(rule: EquipmentRule, open: [Permit], proposal: Work, now: Moment) -> Shortage? {
  wanted = proposal.hours.span(now)
  supply = Supply(rule, open, proposal, now)
  short_spans = supply.short_spans()
  first = try short_spans.first_where(span => span.overlaps(wanted))
  at = max(first.from, wanted.from)
  causes = open
    .filter(
      permit => permit.work.hours.span(now).covers(at) and has_part(rule, permit.work, proposal)
    )
    .map(permit => permit.id)
  Shortage {
    rule: rule.name,
    required: rule.min_available,
    available: supply.available(at),
    at,
    causes,
  }
}

// Either the work disables some of the equipment, or it's why the rule applies to the proposal.
fn has_part(rule: EquipmentRule, work: Work, proposal: Work) -> Bool {
  rule.is_affected_by(work) or (rule.protects(work) and not rule.protects(proposal))
}
