// Writes replies. Each begins with its verdict and the request's tag, and ends with an END line.
import time
import ./advice { Advice, Clash, Conflict, Shortage }
import ./hours { Hours }
import ./names { Name }
import ./refusal { Refusal }

// A datagram of this size crosses any ordinary network in one piece.
const max_reply_size = 1_200

// Enough for a MORE line and the END line.
const max_ending_size = 64

const max_causes_shown = 5

pub fn refused(tag: Name, refusal: Refusal) -> Text { "ERROR {tag} {refusal.words()}\nEND\n" }

pub fn closed(tag: Name, id: Name) -> Text {
  claim not result.starts_with("CLEAR")

  "CLOSED {tag} {id}\nEND\n"
}

// `recorded` is the id that the work was saved under, if it was. The first `skip` conflicts aren't
// listed. The count comes first, so that it survives even a handheld's small buffer.
pub fn advised(tag: Name, advice: Advice, recorded: Name?, skip: Size) -> Text {
  // **Shortening.** Whatever is left out, a reply begins with the right verdict and the exact
  // count.
  claim result.starts_with("CLEAR") == advice.conflicts.is_empty()
  claim if advice.conflicts.is_empty() {
    result.starts_with("CLEAR {tag}\n")
  } else {
    result.starts_with("CONFLICTS {tag} {advice.conflicts.size}\n")
  }

  count = advice.conflicts.size
  verdict = if count == 0 { "CLEAR {tag}\n" } else { "CONFLICTS {tag} {count}\n" }
  head = verdict + summary(advice, recorded)
  head + listing(advice, skip, room: max_reply_size - head.size - max_ending_size) + "END\n"
}

fn summary(advice: Advice, recorded: Name?) -> Text {
  receipt = if recorded is some(id) { "RECORDED {id}\n" } else { "" }
  window = if advice.window is some(hours) { period(hours) } else { "none" }
  "{receipt}AS-OF {timestamp(advice.as_of.round_down(1s))}\nWINDOW {window}\n"
}

// Lists the conflicts that fit in `room` bytes, and then says how to ask for the rest.
fn listing(advice: Advice, skip: Size, room: Int) -> Text {
  var text = ""
  for index in skip..advice.conflicts.size {
    line = conflict_line(advice.conflicts[index], advice.as_of)
    if text.size + line.size > room {
      return text + "MORE {advice.conflicts.size - index} skip={index}\n"
    }

    text += line
  }

  text
}

fn conflict_line(conflict: Conflict, now: Moment) -> Text {
  match conflict {
    :shortage(shortage) => shortage_line(shortage)
    :clash(clash) => clash_line(clash, now)
  }
}

fn shortage_line(shortage: Shortage) -> Text {
  Shortage { rule, required, available, at, causes } = shortage
  var line = "SHORT {rule} available={available} required={required} from={timestamp(at)}"
  if not causes.is_empty() {
    line += " with={causes.first_items(max_causes_shown).join(",")}"
  }

  if causes.size > max_causes_shown { line += ",+{causes.size - max_causes_shown}" }
  line + "\n"
}

fn clash_line(clash: Clash, now: Moment) -> Text {
  Clash { id, rule, job, hours } = clash
  place = "deck={job.deck} at={job.at.x},{job.at.y}"
  mark = if hours.have_ended(now) { " overdue" } else { "" }
  "CLASH {id} rule={rule} kind={job.kind} {place} {period(hours)}{mark}\n"
}

fn period(hours: Hours) -> Text { "from={timestamp(hours.start)} to={timestamp(hours.end)}" }

fn timestamp(moment: Moment) -> Text { "{time.Timestamp.of(moment)}" }
