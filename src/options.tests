const recorded = Lab { room: 25, oven_max: 900, min_step: 60, max_step: 100, max_rise: 0.1 }

const blank = Options {
  room: none,
  oven_max: none,
  min_step: none,
  max_step: none,
  max_rise: none,
  include: none,
  record: none,
}

expect blank.lab() == Lab {}

test "an option may repeat its recorded value, even one that couldn't work with the defaults" {
  options = each(blank, Options { ..blank, min_step: 60 }, Options { ..blank, max_rise: 0.1 })
  expect options.disagreement(recorded) is none
}

test "any other value disagrees, even the default" {
  (options, message) = each(
    (Options { ..blank, room: 20 }, "--room is 25 in the record, but 20"),
    (Options { ..blank, oven_max: 700 }, "--oven-max is 900 in the record, but 700"),
    (Options { ..blank, min_step: 10 }, "--min-step is 60 in the record, but 10"),
    (Options { ..blank, max_step: 50 }, "--max-step is 100 in the record, but 50"),
    (Options { ..blank, max_rise: 0.2 }, "--max-rise is 0.1 in the record, but 0.2"),
  )

  expect options.disagreement(recorded) == "{message} was given"
}

test "a list agrees with a record only if it has the same temperatures" {
  listing = Lab { ..recorded, include: [100, 800] }
  expect blank.disagreement(listing) is none
  expect Options { ..blank, include: each("100,800", "+100,0800") }.disagreement(listing) is none
  expect Options { ..blank, include: "100" }.disagreement(listing)
    == "--include is 100,800 in the record, but 100 was given"
  expect Options { ..blank, include: "100" }.disagreement(recorded)
    == "--include is not set in the record, but 100 was given"
  expect Options { ..blank, include: "" }.disagreement(recorded)
    == "--include needs at least one temperature"
}
