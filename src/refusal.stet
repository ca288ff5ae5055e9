// Why a request was refused. None of these opens, extends or closes work, except that `unsure` may
// have. README.md explains each one to a handheld's user.
import ./names { Name }

pub type Refusal =
  | bad_request  // It isn't UTF-8 or a command, or a field is unknown, repeated or has no value.
  | missing(field: Name)
  | bad_value(field: Name)
  | unknown_kind
  | unknown_deck
  | unknown_equipment(unit: Name)
  | off_deck       // The place isn't on that deck.
  | hours_over     // The proposed hours have already ended.
  | clock_behind   // The server's clock has gone back. Its log says what time it must reach.
  | id_in_use      // Different work is open under that id.
  | id_closed      // That id belonged to work that has been closed.
  | unknown_id     // Nothing was ever recorded under that id.
  | stale_close    // That CLOSE was refused before the work was opened. To close it, use a new tag.
  | stale_extend   // Likewise for an EXTEND. To extend the work, use a new tag.
  | would_shorten  // The permit already ends later than that.
  | overdue        // The work has been called overdue, so it can't be put back on time.
  | full           // Too much work is open.
  | busy           // Too many LISTs are waiting for their turn.
  | not_saved      // The change couldn't be saved.
  | unsure         // The change may or may not have been saved.

pub fn Refusal.words(self) -> Text {
  match self {
    :bad_request => "bad-request"
    :missing(field) => "missing {field}"
    :bad_value(field) => "bad-value {field}"
    :unknown_kind => "unknown-kind"
    :unknown_deck => "unknown-deck"
    :unknown_equipment(unit) => "unknown-equipment {unit}"
    :off_deck => "off-deck"
    :hours_over => "hours-over"
    :clock_behind => "clock-behind"
    :id_in_use => "id-in-use"
    :id_closed => "id-closed"
    :unknown_id => "unknown-id"
    :stale_close => "stale-close"
    :stale_extend => "stale-extend"
    :would_shorten => "would-shorten"
    :overdue => "overdue"
    :full => "full"
    :busy => "busy"
    :not_saved => "not-saved"
    :unsure => "unsure"
  }
}
