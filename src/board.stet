// The permit board, which shows the open work and how many conflicts each permit has.
import ./advice { conflict_count, count_conflicts }
import ./names { Name }
import ./refusal { Refusal }
import ./site { Site }
import ./work { Permit, has_distinct_ids }

pub type Only = mine | overdue | in_conflict

// A permit has to match every part that's given.
pub data Filter {
  deck: Name? = none,
  kind: Name? = none,
  unit: Name? = none,
  only: List<Only> = [],
}

pub data Entry { permit: Permit, conflicts: Int }

// Paging relies on the order of the ids.
pub data Board { as_of: Moment, entries: List<Entry> }
  where every i in 1..entries.size { entries[i - 1].permit.id < entries[i].permit.id }

// How many entries are still to come, and the last id that's listed.
pub data More { count: Int, after: Name }

pub data Page { entries: List<Entry>, more: More? }

// Nothing would match a name that the site doesn't know, so a typo would look like an empty board.
pub fn Filter.refusal(self, site: Site) -> Refusal? {
  claim (result is none)
    == ((@deck is none or site.decks.any(deck => deck.name == @deck))
      and (@kind is not some(kind) or site.kinds.has(kind))
      and (@unit is not some(unit) or site.equipment_rules.any(rule => rule.units.has(unit))))

  units: List<Name> = if @unit is some(unit) { [unit] } else { [] }
  site.unknown_name(units, @kind, @deck)
}

// This leaves out `in-conflict`, so that conflicts are only counted for work that may be listed.
fn Filter.allows(self, permit: Permit, sender: Str, now: Moment) -> Bool {
  work = permit.work
  (@deck is none or work.job?.deck == @deck)
    and (@kind is none or work.job?.kind == @kind)
    and (@unit is not some(unit) or work.disables.has(unit))
    and (not @only.has(:mine) or permit.by == sender)
    and (not @only.has(:overdue) or work.hours.have_ended(now))
}

spec fn Filter.matches(self, permit: Permit, conflicts: Int, sender: Str, now: Moment) -> Bool {
  (@deck is not some(deck) or (permit.work.job is some(job) and job.deck == deck))
    and (@kind is not some(kind) or (permit.work.job is some(job) and job.kind == kind))
    and (@unit is none or any unit in permit.work.disables { unit == @unit })
    and every only in @only {
      match only {
        :mine => permit.by == sender
        :overdue => permit.work.hours.end <= now
        :in_conflict => conflicts > 0
      }
    }
}

pub fn draw(site: Site, open: [Permit], filter: Filter, sender: Str, now: Moment) -> Board {
  proved require has_distinct_ids(open)

  // **The board.** It has just the open permits that match.
  claim every permit: Permit {
    result.entries.any(entry => entry.permit == permit)
      == (open.has(permit)
        and filter.matches(permit, conflict_count(site, open, permit, now), sender, now))
  }

  // **Whatever the filter,** conflicts are counted against all the open work.
  claim every entry in result.entries {
    entry.conflicts == conflict_count(site, open, entry.permit, now)
  }

  claim result.as_of == now

  chosen = open.filter(permit => filter.allows(permit, sender, now))
  counts = count_conflicts(site, open, chosen, now)
  var entries = List.filled_by(chosen.size, i => Entry { permit: chosen[i], conflicts: counts[i] })
  if filter.only.has(:in_conflict) { entries.retain(entry => entry.conflicts > 0) }
  Board { as_of: now, entries }
}

// Pages go by id and not by position, so work that's opened or closed between them moves nothing.
pub fn Board.page(self, after: Name?, room: Int, size_of: fn(Entry) -> Int) -> Page {
  // **Paging.** A page has each entry in its range of ids once, and the next range begins where
  // that one ends. Only the last has no end.
  claim every entry: Entry {
    result.entries.has(entry)
      == (@entries.has(entry)
        and is_after(entry, after)
        and (result.more is not some(more) or entry.permit.id <= more.after))
  }

  claim is_in_order(result.entries)

  // **More.** It follows the last entry that's listed, and counts exactly those that are left.
  claim if result.more is some(more) {
    result.entries.last()?.permit.id == more.after
      and more.count == @entries.count(entry => entry.permit.id > more.after)
      and more.count > 0
  }

  proof neighbors_give_order(@entries)
  later = @entries.filter(entry => after is not some(id) or entry.permit.id > id)
  prove is_in_order(later)
  var used = 0
  for index, entry in later {
    used += size_of(entry)
    if index > 0 and used > room {
      more = More { count: later.size - index, after: later[index - 1].permit.id }
      proof count_after(later, index - 1)
      return Page { entries: later[..index], more }
    }
  }

  Page { entries: later, more: none }
}

spec fn is_after(entry: Entry, after: Name?) -> Bool {
  after is not some(id) or id < entry.permit.id
}

spec fn is_in_order(entries: [Entry]) -> Bool {
  every i in 0..entries.size {
    every j in 0..i { entries[j].permit.id < entries[i].permit.id }
  }
}

proof fn neighbors_give_order(entries: [Entry]) {
  require every i in 1..entries.size { entries[i - 1].permit.id < entries[i].permit.id }

  claim is_in_order(entries)

  if entries.size > 1 { neighbors_give_order(entries[..entries.size - 1]) }
}

proof fn count_after(entries: [Entry], index: Int) {
  require is_in_order(entries), 0 <= index < entries.size

  claim entries.count(entry => entry.permit.id > entries[index].permit.id)
    == entries.size - index - 1

  if index < entries.size - 1 { count_after(entries[..entries.size - 1], index) }
}
