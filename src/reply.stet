// Writes replies. Each begins with its verdict and the request's tag, and ends with an END line.
import time
import ./advice { Advice, Clash }
import ./names { Name }
import ./refusal { Refusal }

pub fn refused(tag: Name, refusal: Refusal) -> Text { "ERROR {tag} {refusal.words()}\nEND\n" }

pub fn closed(tag: Name, id: Name) -> Text { "CLOSED {tag} {id}\nEND\n" }

// `recorded` is the id that the work was saved under, if it was.
pub fn advised(tag: Name, advice: Advice, recorded: Name?) -> Text {
  count = advice.clashes.size
  var text = if count == 0 { "CLEAR {tag}\n" } else { "CONFLICTS {tag} {count}\n" }
  if recorded is some(id) { text += "RECORDED {id}\n" }
  text += "AS-OF {timestamp(advice.as_of.round_down(1s))}\n"
  for clash in advice.clashes { text += clash_line(clash, advice.as_of) }

  text + "END\n"
}

fn clash_line(clash: Clash, now: Moment) -> Text {
  job = clash.permit.work.job
  hours = clash.permit.work.hours
  place = "deck={job.deck} at={job.at.x},{job.at.y}"
  period = "from={timestamp(hours.start)} to={timestamp(hours.end)}"
  mark = if hours.have_ended(now) { " overdue" } else { "" }
  "CLASH {clash.permit.id} rule={clash.rule} kind={job.kind} {place} {period}{mark}\n"
}

fn timestamp(moment: Moment) -> Text { "{time.Timestamp.of(moment)}" }
