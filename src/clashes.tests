import ./samples { during, example_site, hour, job_at, welding }

// Checks both orders.
fn clash(a: Work, b: Work, now: Int = 0) -> Bool {
  site = example_site()
  rule = broken_rule(site, a, b, hour(now))
  expect rule == broken_rule(site, b, a, hour(now))
  rule is not none
}

fn in_the_morning(job: Job) -> Work { Work { ..welding(8, 12), job } }

fn pipe_opening(start: Int, end: Int) -> Work {
  Work { ..in_the_morning(job_at("pipe-opening", "main", 25, 20)), hours: during(start, end) }
}

test "a rule reaches exactly as far as its distance" {
  expect clash(welding(8, 12), in_the_morning(job_at("pipe-opening", "main", 29, 32)))
  expect not clash(welding(8, 12), in_the_morning(job_at("pipe-opening", "main", 29, 32.01)))
}

test "kinds that no rule pairs can share a place" {
  expect not clash(welding(8, 12), welding(8, 12))
}

test "one job may start as another ends" {
  expect clash(welding(8, 12), pipe_opening(11, 14))
  expect not clash(welding(8, 12), pipe_opening(12, 14))
}

test "from the moment that work is due to end, it clashes with everything later" {
  expect not clash(welding(8, 12), pipe_opening(9000, 9001), now: 11)
  expect clash(welding(8, 12), pipe_opening(9000, 9001), now: 12)
}
