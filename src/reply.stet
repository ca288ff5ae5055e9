// Writes replies. Each begins with its verdict and the request's tag, and ends with an END line.
import time
import ./advice { Advice, Clash, Conflict, Shortage }
import ./board { Board, Entry }
import ./hours { Hours }
import ./names { Name }
import ./refusal { Refusal }
import ./work { ClosedPermit, Job, Permit }

// A datagram of this size crosses any ordinary network in one piece.
const max_reply_size = 1_200

// Enough for a MORE line and the END line.
const max_ending_size = 64

const max_names_shown = 5
const max_supervisor_size = 32

pub fn refused(tag: Name, refusal: Refusal) -> Text { "ERROR {tag} {refusal.words()}\nEND\n" }

pub fn closed(tag: Name, id: Name) -> Text {
  claim not result.starts_with("CLEAR")

  "CLOSED {tag} {id}\nEND\n"
}

pub fn history(tag: Name, record: ClosedPermit) -> Text {
  claim not result.starts_with("CLEAR")

  ClosedPermit { permit, opened_at, closed_at, closed_by } = record
  times = "opened={to_the_second(opened_at)} closed={to_the_second(closed_at)}"
  "CLOSED {tag} {permit.id}\n{description(permit)}\n"
    + "HISTORY {times} closed-by={supervisor_word(closed_by)}\nEND\n"
}

// `recorded` is the id that the work was saved under, if it was.
pub fn advised(tag: Name, advice: Advice, recorded: Name?, skip: Size) -> Text {
  claim has_verdict(result, tag, advice)

  receipt = if recorded is some(id) { "RECORDED {id}\n" } else { "" }
  advice_page(tag, advice, receipt, skip)
}

pub fn shown(tag: Name, permit: Permit, advice: Advice, skip: Size) -> Text {
  claim has_verdict(result, tag, advice)

  entry = Entry { permit, conflicts: advice.conflicts.size }
  advice_page(tag, advice, open_line(entry, advice.as_of), skip)
}

// **Shortening.** Whatever is left out, advice begins with the right verdict and the exact count.
spec fn has_verdict(reply: Str, tag: Name, advice: Advice) -> Bool {
  reply.starts_with("CLEAR") == advice.conflicts.is_empty()
    and if advice.conflicts.is_empty() {
      reply.starts_with("CLEAR {tag}\n")
    } else {
      reply.starts_with("CONFLICTS {tag} {advice.conflicts.size}\n")
    }
}

// `subject` is any line that says which permit the advice is on. The first `skip` conflicts aren't
// listed. The count comes first, so that it survives even a handheld's small buffer.
fn advice_page(tag: Name, advice: Advice, subject: Str, skip: Size) -> Text {
  count = advice.conflicts.size
  verdict = if count == 0 { "CLEAR {tag}\n" } else { "CONFLICTS {tag} {count}\n" }
  head = verdict + subject + summary(advice)
  head + listing(advice, skip, room: max_reply_size - head.size - max_ending_size) + "END\n"
}

fn summary(advice: Advice) -> Text {
  window = if advice.window is some(hours) { period(hours) } else { "none" }
  "AS-OF {to_the_second(advice.as_of)}\nWINDOW {window}\n"
}

// Lists the conflicts that fit in `room` bytes, and then says how to ask for the rest.
fn listing(advice: Advice, skip: Size, room: Int) -> Text {
  var text = ""
  for index in skip..advice.conflicts.size {
    line = conflict_line(advice.conflicts[index], advice.as_of)
    if text.size + line.size > room {
      return text + "MORE {advice.conflicts.size - index} skip={index}\n"
    }

    text += line
  }

  text
}

pub fn board_page(tag: Name, board: Board, after: Name?) -> Text {
  // **A shortened board.** Each page begins with the exact counts for the whole board, and so never
  // as a clearance does. If any entries are left, it says so.
  spec late = board.entries.count(entry => entry.permit.work.hours.end <= board.as_of)
  spec troubled = board.entries.count(entry => entry.conflicts > 0)
  claim result.starts_with(
    "BOARD {tag} {board.entries.size} overdue={late} in-conflict={troubled}\n"
  )
  claim not result.starts_with("CLEAR")
  claim before Board.page(paged, start, _, _) { paged == board and start == after }
  claim last Board.page returned page
    and (page.more is not some(more)
      or result.ends_with("MORE {more.count} after={more.after}\nEND\n"))

  now = board.as_of
  overdue = board.entries.count(entry => entry.permit.work.hours.have_ended(now))
  in_conflict = board.entries.count(entry => entry.conflicts > 0)
  head = "BOARD {tag} {board.entries.size} overdue={overdue} in-conflict={in_conflict}\n"
    + "AS-OF {to_the_second(now)}\n"

  room = max_reply_size - head.size - max_ending_size
  page = board.page(after, room, entry => open_line(entry, now).size)
  ending = if page.more is some(more) { "MORE {more.count} after={more.after}\n" } else { "" }
  head + page.entries.map(entry => open_line(entry, now)).join("") + ending + "END\n"
}

fn conflict_line(conflict: Conflict, now: Moment) -> Text {
  match conflict {
    :shortage(shortage) => shortage_line(shortage)
    :clash(clash) => clash_line(clash, now)
  }
}

fn shortage_line(shortage: Shortage) -> Text {
  Shortage { rule, required, available, at, causes } = shortage
  var line = "SHORT {rule} available={available} required={required} from={timestamp(at)}"
  if not causes.is_empty() { line += " with={first_few(causes)}" }
  line + "\n"
}

fn clash_line(clash: Clash, now: Moment) -> Text {
  Clash { id, rule, job, hours } = clash
  "CLASH {id} rule={rule} {job_fields(job)} {period(hours)}{overdue_mark(hours, now)}\n"
}

fn open_line(entry: Entry, now: Moment) -> Text {
  Entry { permit, conflicts } = entry
  "{description(permit)} conflicts={conflicts}{overdue_mark(permit.work.hours, now)}\n"
}

fn description(permit: Permit) -> Text {
  Permit { id, by, work } = permit
  var text = match work.job {
    some(job) => "JOB {id} by={supervisor_word(by)} {job_fields(job)} {period(work.hours)}"
    none => "OUTAGE {id} by={supervisor_word(by)} {period(work.hours)}"
  }

  units = Set.of(work.disables).keys().sorted()
  if not units.is_empty() { text += " disables={first_few(units)}" }
  text
}

// Unlike a Name, a supervisor's name may be any text, which could pass for other fields or lines.
fn supervisor_word(name: Str) -> Text {
  var word = ""
  for char in name.chars {
    word.push_char(if char.is_space() or char.is_unsafe_to_print() { '_' } else { char })
  }

  word.first_bytes(max_supervisor_size)
}

fn first_few(names: [Name]) -> Text {
  text = names.first_items(max_names_shown).join(",")
  if names.size > max_names_shown { "{text},+{names.size - max_names_shown}" } else { text }
}

fn job_fields(job: Job) -> Text { "kind={job.kind} deck={job.deck} at={job.at.x},{job.at.y}" }

fn overdue_mark(hours: Hours, now: Moment) -> Text {
  if hours.have_ended(now) { " overdue" } else { "" }
}

fn period(hours: Hours) -> Text { "from={timestamp(hours.start)} to={timestamp(hours.end)}" }

fn to_the_second(moment: Moment) -> Text { timestamp(moment.round_down(1s)) }

fn timestamp(moment: Moment) -> Text { "{time.Timestamp.of(moment)}" }
