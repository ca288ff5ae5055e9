// The operator's description of the platform, which is read from a JSON file.
import json { Json }
import ./geometry { Area, Metres }
import ./names { Name, first_repeat }
import ./refusal { Refusal }
import ./work { Work }

pub data Deck { name: Name, elevation: Metres, area: Area }

pub data Site is Json { kinds: List<Name>, decks: List<Deck> }

// Describes the first mistake that the file's types can't catch.
pub fn Site.mistake(self) -> Text? {
  if first_repeat(@decks.map(deck => deck.name)) is some(name) {
    return "two decks are named {name}"
  }

  none
}

// No rule would match work that the site doesn't know, so it would look clear.
pub fn Site.refusal(self, work: Work) -> Refusal? {
  job = work.job
  if not @kinds.has(job.kind) { return :unknown_kind }
  deck = @decks.first_where(deck => deck.name == job.deck) else return :unknown_deck
  if not deck.area.contains(job.at) { return :off_deck }
  none
}
