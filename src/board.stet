// The permit board, which shows the open work and how many conflicts each permit has.
import ./advice { count_conflicts }
import ./names { Name }
import ./site { Site }
import ./work { Permit }

pub data Entry { permit: Permit, conflicts: Int }

// Paging relies on the order of the ids.
pub data Board { as_of: Moment, entries: List<Entry> }
  where every i in 1..entries.size { entries[i - 1].permit.id < entries[i].permit.id }

// How many entries are still to come, and the last id that's listed.
pub data More { count: Int, after: Name }

pub data Page { entries: List<Entry>, more: More? }

pub fn draw(site: Site, open: [Permit], now: Moment) -> Board {
  counts = count_conflicts(site, open, open, now)
  entries = List.filled_by(open.size, i => Entry { permit: open[i], conflicts: counts[i] })
  Board { as_of: now, entries }
}

// Pages go by id and not by position, so work that's opened or closed between them moves nothing.
pub fn Board.page(self, after: Name?, room: Int, size_of: fn(Entry) -> Int) -> Page {
  later = @entries.filter(entry => after is not some(id) or entry.permit.id > id)
  var used = 0
  for index, entry in later {
    used += size_of(entry)
    if index > 0 and used > room {
      more = More { count: later.size - index, after: later[index - 1].permit.id }
      return Page { entries: later[..index], more }
    }
  }

  Page { entries: later, more: none }
}
