// The permit board, which shows the open work and how many conflicts each permit has.
import ./advice { count_conflicts }
import ./names { Name }
import ./refusal { Refusal }
import ./site { Site }
import ./work { Permit, has_distinct_ids }

pub type Only = mine | overdue | in_conflict

// A permit has to match every part that's given.
pub data Filter {
  deck: Name? = none,
  kind: Name? = none,
  unit: Name? = none,
  only: List<Only> = [],
}

pub data Entry { permit: Permit, conflicts: Int }

// Paging relies on the order of the ids.
pub data Board { as_of: Moment, entries: List<Entry> }
  where every i in 1..entries.size { entries[i - 1].permit.id < entries[i].permit.id }

// How many entries are still to come, and the last id that's listed.
pub data More { count: Int, after: Name }

pub data Page { entries: List<Entry>, more: More? }

// Nothing would match a name that the site doesn't know, so a typo would look like an empty board.
pub fn Filter.refusal(self, site: Site) -> Refusal? {
  units: List<Name> = if @unit is some(unit) { [unit] } else { [] }
  site.unknown_name(units, @kind, @deck)
}

// This leaves out `in-conflict`, so that conflicts are only counted for work that may be listed.
fn Filter.allows(self, permit: Permit, sender: Str, now: Moment) -> Bool {
  work = permit.work
  (@deck is none or work.job?.deck == @deck)
    and (@kind is none or work.job?.kind == @kind)
    and (@unit is not some(unit) or work.disables.has(unit))
    and (not @only.has(:mine) or permit.by == sender)
    and (not @only.has(:overdue) or work.hours.have_ended(now))
}

pub fn draw(site: Site, open: [Permit], filter: Filter, sender: Str, now: Moment) -> Board {
  proved require has_distinct_ids(open)

  chosen = open.filter(permit => filter.allows(permit, sender, now))
  counts = count_conflicts(site, open, chosen, now)
  var entries = List.filled_by(chosen.size, i => Entry { permit: chosen[i], conflicts: counts[i] })
  if filter.only.has(:in_conflict) { entries.retain(entry => entry.conflicts > 0) }
  Board { as_of: now, entries }
}

// Pages go by id and not by position, so work that's opened or closed between them moves nothing.
pub fn Board.page(self, after: Name?, room: Int, size_of: fn(Entry) -> Int) -> Page {
  later = @entries.filter(entry => after is not some(id) or entry.permit.id > id)
  var used = 0
  for index, entry in later {
    used += size_of(entry)
    if index > 0 and used > room {
      more = More { count: later.size - index, after: later[index - 1].permit.id }
      return Page { entries: later[..index], more }
    }
  }

  Page { entries: later, more: none }
}
