import ./samples { job_at }
import ./work { Work }

// Every name and number is as long as it can be.
const long_name: Name = "CLEAR".repeat(6) + "ok"
const long_hours = Hours { start: Moment.epoch() + 1us, end: Moment.epoch() + 2us }

fn longest_permit(id: Name) -> Permit {
  job = job_at(long_name, long_name, -10_000, -10_000)
  disables = List<Name>.filled_by(32, number => number.zero_pad(32))
  Permit { id, by: long_name.repeat(50), work: Work { job, hours: long_hours, disables } }
}

fn longest_advice(count: Size) -> Advice {
  job = job_at(long_name, long_name, -10_000, -10_000)
  causes = List.filled(2_000, long_name)
  conflicts = List.filled_by(count, index => {
    id: Name = index.zero_pad(32)
    if index % 3 == 0 {
      Conflict.shortage(Shortage {
        rule: id,
        required: Int.max_value(),
        available: Int.max_value() - 1,
        at: long_hours.start,
        causes,
      })
    } else {
      Conflict.clash(Clash { id, rule: long_name, job, hours: long_hours })
    }
  })

  Advice { as_of: long_hours.end, conflicts, window: long_hours }
}

test "each page fits, has the exact count, and leads on until every conflict has been listed once" {
  count = each(1, 2, 3, 4, 5, 100)
  is_show = each(false, true)
  advice = longest_advice(count)
  var listed = List<Int>()
  while listed.size < count {
    skip = listed.size
    page = if is_show {
      shown(long_name, longest_permit(long_name), advice, skip)
    } else {
      advised(long_name, advice, long_name, skip)
    }

    expect page.size <= 1_200
    expect page.starts_with("CONFLICTS {long_name} {count}\n")
    for line in page.lines() {
      if line.words().list() is ["CLASH" | "SHORT", name, ..] {
        listed.push(name.to_int() else panic("each name is a number"))
      }
    }

    expect listed.size > skip
    expect page.ends_with("\nMORE {count - listed.size} skip={listed.size}\nEND\n")
      == (listed.size < count)
    expect page.contains("MORE") == (listed.size < count)
  }

  expect listed == List.filled_by(count, index => index)
}

test "skipping every conflict doesn't make a clearance" {
  page = advised("CLEAR", longest_advice(3), none, skip: each(3, 4, 1 << 56))
  expect page.starts_with("CONFLICTS CLEAR 3\n") and page.lines().size == 4
}

test "a shortage with many causes names five, and counts the rest" {
  causes: List<Name> = ["a", "b", "c", "d", "e", "f", "g"]
  shortage = Shortage { rule: "pumps", required: 2, available: 0, at: Moment.epoch(), causes }
  expect shortage_line(shortage).ends_with(" with=a,b,c,d,e,+2\n")
}

expect supervisor_word("Åse Berg") == "Åse_Berg"
expect supervisor_word("a\nCLEAR\tq\u{0}\u{7f}\u{9b}\u{a0}\u{2028}\u{202e}") == "a_CLEAR_q______"
expect supervisor_word("Å".repeat(17)) == "Å".repeat(16)
expect supervisor_word("a" + "Å".repeat(16)) == "a" + "Å".repeat(15)
expect supervisor_word("\u{3000}".repeat(33)) == "_".repeat(32)

test "no supervisor's name adds a field or a line to a reply" (name: Text) {
  word = supervisor_word(name)
  expect word.size <= 32 and word.bytes.all(byte => byte > ' ' and byte != 0x7f)
}

test "a permit's units are sorted and named once, and those after five are counted" {
  (disables, ending): (List<Name>, Text) = each(
    ([], "Z"),
    (["b", "B", "a-2", "b", "a-10"], "Z disables=B,a-10,a-2,b"),
    (["e", "d", "c", "b", "a", "a"], "Z disables=a,b,c,d,e"),
    (["f", "f", "e", "d", "c", "b", "a"], "Z disables=a,b,c,d,e,+1"),
  )
  work = Work { job: job_at("lifting", "main", 1, 2), hours: long_hours, disables }
  expect description(Permit { id: "L-1", by: "ann", work }).ends_with(ending)
}

test "the longest history fits" {
  permit = longest_permit(long_name)
  at = long_hours.end
  record = ClosedPermit { permit, opened_at: at, closed_at: at, closed_by: permit.by }
  expect history(long_name, record).size <= 1_200
}

test "each page of the board fits, has the exact counts, and leads on to every permit once" {
  count = each(1, 2, 3, 2_200)
  ids = List<Name>.filled_by(count, index => index.zero_pad(32))
  entries = ids.map(id => Entry { permit: longest_permit(id), conflicts: Int.max_value() })
  board = Board { as_of: long_hours.end, entries }
  var listed = List<Name>()
  while listed.size < min(count, 10) {
    page = board_page(long_name, board, after: listed.last())
    expect page.size <= 1_200
    expect page.starts_with("BOARD {long_name} {count} overdue={count} in-conflict={count}\n")
    size_before = listed.size
    for line in page.lines() {
      if line.words().list() is ["JOB", id, ..] { listed.push(id) }
    }

    expect listed.size > size_before
    expect page.ends_with("\nMORE {count - listed.size} after={listed[listed.size - 1]}\nEND\n")
      == (listed.size < count)
    expect page.contains("MORE") == (listed.size < count)
  }

  expect listed == ids[..listed.size]
}
