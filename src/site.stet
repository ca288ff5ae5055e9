// The operator's description of the platform and its rules, which is read from a JSON file.
import json { Json }
import ./geometry { Area, Distance, Metres, Wall }
import ./names { Name, first_repeat }
import ./refusal { Refusal }
import ./work { Job, Work }

// A deck's floor is solid, apart from its gratings and those of other decks at its elevation.
pub data Deck {
  name: Name,
  elevation: Metres,
  area: Area,
  gratings: List<Area>,
  walls: List<Wall> = [],
}

pub type Barrier = walls | floors

// Two kinds of job that mustn't run together. What a rule leaves out, it isn't limited by.
pub data ClashRule {
  name: Name,
  between: [Name; 2],
  distance: Distance,        // on the plan
  height: Distance? = none,  // between the two decks
  stopped_by: List<Barrier> = [],
}

// How many of some units, such as the fire pumps, have to stay available.
pub data EquipmentRule {
  name: Name,
  units: List<Name>,
  min_available: Size,
  during: List<Name>? = none,  // the kinds of job that need them, if they aren't always needed
}

pub data Site is Json {
  kinds: List<Name>,
  equipment: List<Name>? = none,  // only used to check the rules' spelling
  decks: List<Deck>,
  clash_rules: List<ClashRule>,
  equipment_rules: List<EquipmentRule>,
}

pub fn ClashRule.is_between(self, a: Name, b: Name) -> Bool {
  (@between[0] == a and @between[1] == b) or (@between[0] == b and @between[1] == a)
}

pub fn EquipmentRule.protects(self, work: Work) -> Bool {
  claim result == match @during {
    none => true
    some(kinds) => any kind in kinds { work.job?.kind == kind }
  }

  @during is not some(kinds) or (work.job is some(job) and kinds.has(job.kind))
}

pub fn EquipmentRule.is_affected_by(self, work: Work) -> Bool {
  claim result == any unit in @units { work.disables.has(unit) }

  work.disables.any(unit => @units.has(unit))
}

pub fn Site.deck_of(self, job: Job) -> read Deck {
  @decks.first_where(deck => deck.name == job.deck)
    else panic("all work is checked against the site")
}

// Describes the first mistake that the file's types can't catch.
pub fn Site.mistake(self) -> Text? {
  // **No lost grating.** Each one opens some of its own deck's floor.
  claim if result is none {
    every deck in @decks {
      every grating in deck.gratings { grating.shares_area_with(deck.area) }
    }
  }

  // **No stray wall.** Both ends of each one, which are the ways around it, are on its own deck.
  claim if result is none {
    every deck in @decks {
      every wall in deck.walls {
        deck.area.includes(wall.from) and deck.area.includes(wall.to)
      }
    }
  }

  // **No misspelled unit.** If the equipment is listed, the rules name nothing else.
  claim if result is none and @equipment is some(listed) {
    every rule in @equipment_rules {
      every unit in rule.units { listed.has(unit) }
    }
  }

  if first_repeat(@decks.map(deck => deck.name)) is some(name) {
    return "two decks are named {name}"
  }

  for deck in @decks {
    if not deck.gratings.all(grating => grating.overlaps(deck.area)) {
      return "the deck {deck.name} has a grating that shares no area with it"
    }

    if not deck.walls.all(wall => deck.area.contains(wall.from) and deck.area.contains(wall.to)) {
      return "the deck {deck.name} has a wall with an end outside its area"
    }
  }

  for rule in @clash_rules {
    if @unknown_kind(rule.between) is some(kind) {
      return "the rule {rule.name} names the unknown kind {kind}"
    }
  }

  for rule in @equipment_rules {
    if rule.during is some(kinds) and @unknown_kind(kinds) is some(kind) {
      return "the rule {rule.name} names the unknown kind {kind}"
    }

    if @unlisted_unit(rule.units) is some(unit) {
      return "the rule {rule.name} names {unit}, which isn't in the equipment list"
    }

    if rule.during is some([]) { return "the rule {rule.name} would never apply" }
    if first_repeat(rule.units) is some(unit) { return "the rule {rule.name} counts {unit} twice" }
    if rule.min_available > rule.units.size { return "the rule {rule.name} can never be met" }
  }

  none
}

fn Site.unknown_kind(self, kinds: [Name]) -> Name? {
  kinds.first_where(kind => not @kinds.has(kind))
}

fn Site.unlisted_unit(self, units: [Name]) -> Name? {
  listed = try @equipment
  units.first_where(unit => not listed.has(unit))
}

// No rule would match work that the site doesn't know, so it would look clear.
pub fn Site.refusal(self, work: Work) -> Refusal? {
  claim (result is none)
    == (@knows_units(work.disables) and (work.job is not some(job) or @knows_job(job)))

  if @unknown_name(work.disables, work.job?.kind, work.job?.deck) is some(refusal) {
    return refusal
  }

  job = try work.job
  if @deck_of(job).area.contains(job.at) { none } else { :off_deck }
}

pub fn Site.unknown_name(self, units: [Name], kind: Name?, deck: Name?) -> Refusal? {
  claim (result is none)
    == (@knows_units(units)
      and (kind is not some(name) or @kinds.has(name))
      and (deck is none or any known in @decks { known.name == deck }))

  for unit in units {
    if not @equipment_rules.any(rule => rule.units.has(unit)) { return :unknown_equipment(unit) }
  }

  if kind is some(name) and not @kinds.has(name) { return :unknown_kind }
  if deck is some(name) and not @decks.any(known => known.name == name) { return :unknown_deck }
  none
}

spec fn Site.knows_units(self, units: [Name]) -> Bool {
  every unit in units {
    any rule in @equipment_rules { rule.units.has(unit) }
  }
}

spec fn Site.knows_job(self, job: Job) -> Bool {
  @kinds.has(job.kind)
    and @decks.first_where(deck => deck.name == job.deck) is some(deck)
    and deck.area.includes(job.at)
}
