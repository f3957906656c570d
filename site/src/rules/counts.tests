import ./samples { batch }

fn mixed() -> List<Package> {
  batch([:make, :gzip], failing: 7, passing: 2, untested: 100)
    + batch([:make], failing: 1, passing: 20, untested: 200)
    + batch([:go], failing: 3, passing: 40, untested: 300)
}

test "a facet's counts leave out untested packages" {
  expect count(mixed(), [:make]).having == Tally { failing: 8, passing: 22 }
  expect count(mixed(), [:make]).lacking == Tally { failing: 3, passing: 40 }
  expect tally(mixed()) == Tally { failing: 11, passing: 62 }
}

test "a package with half of a pair lacks the pair" {
  expect count(mixed(), [:make, :gzip]).having == Tally { failing: 7, passing: 2 }
  expect count(mixed(), [:make, :gzip]).lacking == Tally { failing: 4, passing: 60 }
}
