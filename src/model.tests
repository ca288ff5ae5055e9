// Compares the advice with a slow, plain model of site.example.json, which works in whole metres
// and tries each hour in turn. The model calls none of the program's rules.
import random
import ./advice { Advice, advise, count_conflicts }
import ./geometry { Hundredths }
import ./names { Name }
import ./samples { during, example_site, hour, job_at, permits }
import ./work { Work }

// Nothing starts or ends after this hour.
pub const horizon = 24

// An outage has no kind.
pub data Plan {
  kind: Name?,
  level: Int,
  x: Int,
  y: Int,
  start: Int,
  end: Int,
  disables: List<Name>,
}

pub const decks: List<Name> = ["cellar", "mezzanine", "main"]
const kinds: List<Name> = ["welding", "pipe-opening", "radiography", "lifting", "maintenance"]
pub const pumps: List<Name> = ["FP-A", "FP-B", "FP-C"]
pub const detectors: List<Name> = ["GD-1", "GD-2"]

fn is_near(plan: Plan, x: Int, y: Int, reach: Int) -> Bool {
  (plan.x - x).pow(2) + (plan.y - y).pow(2) <= reach.pow(2)
}

// Whether any spot that's near the plan is on a grating or not under solid floor.
fn is_near_opening(plan: Plan, level: Int, is_grating: Bool, reach: Int) -> Bool {
  for x in plan.x - reach..=plan.x + reach {
    for y in plan.y - reach..=plan.y + reach {
      west = if level == 1 { 50 } else { 0 }
      is_open = if is_grating {
        level == 2 and 18 <= x <= 24 and 18 <= y <= 24
      } else {
        not (west < x < 100 and 0 < y < 60)
      }

      if is_open and is_near(plan, x, y, reach) { return true }
    }
  }

  false
}

fn passes_floors(a: Plan, b: Plan, reach: Int) -> Bool {
  for level in min(a.level, b.level) + 1..=max(a.level, b.level) {
    is_open = [true, false].any(is_grating => {
      is_near_opening(a, level, is_grating, reach) and is_near_opening(b, level, is_grating, reach)
    })

    if not is_open { return false }
  }

  true
}

fn passes_wall(a: Plan, b: Plan) -> Bool {
  if a.level != 2 or b.level != 2 or (a.x - 60) * (b.x - 60) >= 0 { return true }
  y_at_wall = F64(a.y) + F64((b.y - a.y) * (60 - a.x)) / F64(b.x - a.x)
  not 0.0 < y_at_wall < 50.0 or [0, 50].any(y => is_near(a, 60, y, 15) and is_near(b, 60, y, 15))
}

pub fn endangers(a: Plan, b: Plan) -> Bool {
  match (a.kind, b.kind) {
    (some("welding"), some("pipe-opening")) =>
      is_near(a, b.x, b.y, 15) and passes_floors(a, b, 15) and passes_wall(a, b)
    (some("radiography"), some("maintenance")) =>
      is_near(a, b.x, b.y, 20) and (a.level - b.level).abs() <= 1
    (some("lifting"), some("maintenance")) => is_near(a, b.x, b.y, 10) and passes_floors(a, b, 10)
    else => false
  }
}

pub fn is_active(plan: Plan, at: Int, now: Int) -> Bool {
  plan.start <= at and (at < plan.end or now >= plan.end)
}

// The equipment rules that the proposal would break while these others are active.
pub fn broken_rules(proposal: Plan, others: List<Plan>) -> List<Text> {
  var names = List<Text>()
  active = others + [proposal]
  out = active.flat_map(plan => plan.disables)
  if pumps.count(pump => out.has(pump)) >= 2 { names.push("fire-pumps") }

  has_part = proposal.kind == "welding" or detectors.any(unit => proposal.disables.has(unit))
  if has_part
      and active.any(plan => plan.kind == "welding")
      and detectors.all(unit => out.has(unit)) {
    names.push("gas-detection")
  }

  names
}

// The names of the broken equipment rules and the clashing permits, sorted.
fn conflicts_of(proposal: Plan, open: [Plan], now: Int) -> List<Text> {
  var names = Set<Text>()
  for at in proposal.start..max(proposal.end, horizon + 1) {
    if not is_active(proposal, at, now) { continue }
    for index, plan in open {
      if is_active(plan, at, now) and (endangers(plan, proposal) or endangers(proposal, plan)) {
        names.add("W-{index}")
      }
    }

    names.extend(broken_rules(proposal, open.filter(plan => is_active(plan, at, now))))
  }

  names.keys().sorted()
}

// Unless the proposal is clear as it stands, its window mustn't begin in the past.
pub fn first_clear_start(proposal: Plan, open: [Plan], now: Int) -> Int? {
  if now < proposal.end and conflicts_of(proposal, open, now).is_empty() { return proposal.start }
  for start in max(proposal.start, now)..=horizon {
    moved = Plan { ..proposal, start, end: start + proposal.end - proposal.start }
    if conflicts_of(moved, open, now).is_empty() { return start }
  }

  none
}

// The plans crowd around one spot, which is by the grating, the wall, its end or an edge.
pub fn random_plans(edit rng: random.Rng, count: Int) -> List<Plan> {
  (center_x, center_y) = [(30, 25), (60, 30), (60, 42), (85, 12)][rng.below(4)]
  var plans = List<Plan>()
  for _ in 0..count {
    x = center_x - 10 + rng.below(21)
    start = rng.below(16)
    var disables = List<Name>()
    for unit in pumps + detectors + detectors {
      if rng.below(12) == 0 { disables.push(unit) }
    }

    plans.push(Plan {
      kind: kinds.get(if rng.below(2) == 0 { rng.below(2) } else { rng.below(6) }),
      level: if x < 50 { 2 * rng.below(2) } else { rng.below(3) },
      x,
      y: center_y - 10 + rng.below(21),
      start,
      end: start + 1 + rng.below(8),
      disables,
    })
  }

  plans
}

fn work_of(plan: Plan) -> Work {
  x = Hundredths.units(plan.x * 100)
  y = Hundredths.units(plan.y * 100)
  job = plan.kind.map(kind => job_at(kind, decks[plan.level], x, y))
  Work { job, hours: during(plan.start, plan.end), disables: plan.disables }
}

fn advice_on(proposal: Plan, open: [Plan], now: Int) -> Advice {
  advise(example_site(), permits(open.map(work_of)), work_of(proposal), hour(now))
}

test "the conflicts and the window are the model's" (seed: u32) {
  var rng = random.new(seed)
  for _ in 0..10 {
    count = 1 + rng.below(10)
    plans = random_plans(edit rng, count)
    now = rng.below(8)
    proposal = plans[0]
    advice = advice_on(proposal, plans[1..], now)
    names = advice.conflicts.map(conflict => match conflict {
      :shortage(shortage) => "{shortage.rule}"
      :clash(clash) => "{clash.id}"
    })

    expect names.sorted() == conflicts_of(proposal, plans[1..], now)

    start = first_clear_start(proposal, plans[1..], now)
    expect advice.window == start.map(at => during(at, at + proposal.end - proposal.start))
  }
}

test "counted together, each permit has the conflicts that the model and its own advice give" (
  seed: u32,
) {
  var rng = random.new(seed)
  for _ in 0..4 {
    count = rng.below(12)
    plans = random_plans(edit rng, count)
    now = rng.below(12)
    open = permits(plans.map(work_of))
    counts = count_conflicts(example_site(), open, open, hour(now))
    expect counts.size == count
    for index, plan in plans {
      others = plans[..index] + plans[index + 1..]
      expect counts[index] == conflicts_of(plan, others, now).size
      expect counts[index] == advice_on(plan, others, now).conflicts.size
    }
  }
}

fn are_both_cleared(first: Plan, second: Plan, open: List<Plan>, now: Int) -> Bool {
  advice_on(first, open, now).conflicts.is_empty()
    and advice_on(second, open + [first], now).conflicts.is_empty()
}

test "among other work, two jobs are both cleared in one order only if they are in the other" (
  seed: u32,
) {
  var rng = random.new(seed)
  for _ in 0..10 {
    count = 2 + rng.below(4)
    plans = random_plans(edit rng, count)
    now = rng.below(8)
    open = copy plans[2..]
    expect are_both_cleared(plans[0], plans[1], open, now)
      == are_both_cleared(plans[1], plans[0], open, now)
  }
}
