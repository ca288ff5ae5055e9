import ./samples { example_site, job_at, welding }

test "a job has to be of a known kind, and on a known deck" {
  site = example_site()
  refusals = [
    job_at("welding", "main", 100, 0),
    job_at("Welding", "main", 20, 20),
    job_at("welding", "attic", 20, 20),
    job_at("welding", "main", 100.01, 20),
  ].map(job => site.refusal(Work { ..welding(8, 12), job }))
  expect refusals == [none, :unknown_kind, :unknown_deck, :off_deck]
}

test "two decks can't share a name" {
  var site = example_site()
  expect site.mistake() is none
  site.decks[1].name = "main"
  expect site.mistake() == "two decks are named main"
}

test "a rule with a misspelled kind is a mistake" {
  var site = example_site()
  site.clash_rules[0].between[1] = "pipe-openin"
  expect site.mistake() == "the rule sparks names the unknown kind pipe-openin"
}
