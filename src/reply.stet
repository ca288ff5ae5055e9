// Writes replies. Each begins with its verdict and the request's tag, and ends with an END line.
import time
import ./advice { Advice, Clash, Conflict, Shortage }
import ./hours { Hours }
import ./names { Name }
import ./refusal { Refusal }

const max_causes_shown = 5

pub fn refused(tag: Name, refusal: Refusal) -> Text { "ERROR {tag} {refusal.words()}\nEND\n" }

pub fn closed(tag: Name, id: Name) -> Text { "CLOSED {tag} {id}\nEND\n" }

// `recorded` is the id that the work was saved under, if it was.
pub fn advised(tag: Name, advice: Advice, recorded: Name?) -> Text {
  count = advice.conflicts.size
  var text = if count == 0 { "CLEAR {tag}\n" } else { "CONFLICTS {tag} {count}\n" }
  if recorded is some(id) { text += "RECORDED {id}\n" }
  text += "AS-OF {timestamp(advice.as_of.round_down(1s))}\n"
  text += if advice.window is some(window) { "WINDOW {period(window)}\n" } else { "WINDOW none\n" }
  for conflict in advice.conflicts { text += conflict_line(conflict, advice.as_of) }

  text + "END\n"
}

fn conflict_line(conflict: Conflict, now: Moment) -> Text {
  match conflict {
    :shortage(shortage) => shortage_line(shortage)
    :clash(clash) => clash_line(clash, now)
  }
}

fn shortage_line(shortage: Shortage) -> Text {
  Shortage { rule, required, available, at, causes } = shortage
  var line = "SHORT {rule} available={available} required={required} from={timestamp(at)}"
  if not causes.is_empty() {
    line += " with={causes.first_items(max_causes_shown).join(",")}"
  }

  if causes.size > max_causes_shown { line += ",+{causes.size - max_causes_shown}" }
  line + "\n"
}

fn clash_line(clash: Clash, now: Moment) -> Text {
  Clash { id, rule, job, hours } = clash
  place = "deck={job.deck} at={job.at.x},{job.at.y}"
  mark = if hours.have_ended(now) { " overdue" } else { "" }
  "CLASH {id} rule={rule} kind={job.kind} {place} {period(hours)}{mark}\n"
}

fn period(hours: Hours) -> Text { "from={timestamp(hours.start)} to={timestamp(hours.end)}" }

fn timestamp(moment: Moment) -> Text { "{time.Timestamp.of(moment)}" }
