import ./advice { advise }
import ./geometry { Area }
import ./samples { example_site, hour, job_at, permits, pipe_opening, welding }
import ./work { Work }

// Checks both orders.
fn clash(a: Work, b: Work, now: Int = 0, site: Site = example_site()) -> Bool {
  count = advise(site, permits([a]), b, hour(now)).conflicts.size
  expect count == advise(site, permits([b]), a, hour(now)).conflicts.size
  count > 0
}

fn in_the_morning(job: Job) -> Work { Work { ..welding(8, 12), job } }

test "a rule reaches exactly as far as its distance" {
  expect clash(welding(8, 12), in_the_morning(job_at("pipe-opening", "main", 29, 32)))
  expect not clash(welding(8, 12), in_the_morning(job_at("pipe-opening", "main", 29, 32.01)))
}

test "kinds that no rule pairs can share a place" {
  expect not clash(welding(8, 12), welding(8, 12))
}

test "one job may start as another ends" {
  expect clash(welding(8, 12), pipe_opening(11, 14))
  expect not clash(welding(8, 12), pipe_opening(12, 14))
}

test "from the moment that work is due to end, it clashes with everything later" {
  expect not clash(welding(8, 12), pipe_opening(9000, 9001), now: 11)
  expect clash(welding(8, 12), pipe_opening(9000, 9001), now: 12)
}

fn jobs_clash(a: Job, b: Job, site: Site = example_site()) -> Bool {
  clash(in_the_morning(a), in_the_morning(b), site: site)
}

test "sparks fall through a grating, and past a deck that doesn't reach that far" {
  expect jobs_clash(job_at("welding", "main", 20, 20), job_at("pipe-opening", "cellar", 25, 20))
}

test "a rule holds whichever of its kinds is on top" {
  expect jobs_clash(job_at("pipe-opening", "main", 20, 20), job_at("welding", "cellar", 25, 20))
}

test "a floor shields, unless a grating is within reach of both jobs" {
  welder = job_at("welding", "main", 30, 20)
  expect jobs_clash(welder, job_at("pipe-opening", "cellar", 39, 20))
  expect not jobs_clash(welder, job_at("pipe-opening", "cellar", 39.01, 20))
}

test "sparks fall over the edge of a deck" {
  expect jobs_clash(job_at("welding", "main", 80, 15), job_at("pipe-opening", "cellar", 80, 15))
  expect not jobs_clash(job_at("welding", "main", 80, 16), job_at("pipe-opening", "cellar", 80, 16))
}

test "every floor in between has to be open, in whatever order the decks are listed" {
  var site = example_site()
  site.decks[0].gratings.push(Area { west: 74, east: 76, south: 29, north: 31 })
  if each(false, true) { site.decks.reverse() }
  welder = job_at("welding", "main", 75, 30)
  expect jobs_clash(welder, job_at("pipe-opening", "mezzanine", 75, 30), site)
  expect not jobs_clash(welder, job_at("pipe-opening", "cellar", 75, 30), site)
}

test "two decks at one level have no floor between them" {
  var site = example_site()
  site.decks[1].elevation = 30
  expect jobs_clash(
    job_at("welding", "main", 75, 30),
    job_at("pipe-opening", "mezzanine", 75, 30),
    site,
  )
}

test "a grating is open, even where another deck at its level overlaps it" {
  var site = example_site()
  well_bay = Area { west: 30, east: 40, south: 25, north: 35 }
  site.decks.push(Deck { name: "well-bay", elevation: 30, area: well_bay, gratings: [well_bay] })
  expect site.mistake() is none

  // The grating on main is out of the crew's reach.
  crew = job_at("pipe-opening", "cellar", 40, 30)
  expect jobs_clash(job_at("welding", each("well-bay", "main"), 38, 30), crew, site)

  // Solid floor just under a grating still shields.
  site.decks[3].elevation = 30.5
  expect not jobs_clash(job_at("welding", "well-bay", 38, 30), crew, site)
}

test "a wall shields, unless a job is on it or the hazard can get around it" {
  expect not jobs_clash(job_at("welding", "main", 58, 30), job_at("pipe-opening", "main", 62, 30))
  expect jobs_clash(job_at("welding", "main", 58, 30), job_at("pipe-opening", "main", 59, 30))
  expect jobs_clash(job_at("welding", "main", 58, 30), job_at("pipe-opening", "main", 60, 30))
  expect jobs_clash(job_at("welding", "main", 58, 45), job_at("pipe-opening", "main", 62, 45))
  expect jobs_clash(job_at("welding", "cellar", 58, 30), job_at("pipe-opening", "cellar", 62, 30))
}

test "a wall doesn't shield jobs that are beyond its end" {
  var site = example_site()
  site.decks[0].walls[0].to.y = 10
  expect jobs_clash(job_at("welding", "main", 58, 40), job_at("pipe-opening", "main", 62, 40), site)
}

test "radiation passes through walls and floors, as far as its rule's height" {
  source = job_at("radiography", "main", 75, 30)
  expect jobs_clash(source, job_at("maintenance", "main", 58, 30))
  expect jobs_clash(source, job_at("maintenance", "mezzanine", 75, 30))
  expect not jobs_clash(source, job_at("maintenance", "cellar", 75, 30))
}
