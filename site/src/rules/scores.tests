import ./counts { Tally }

// Each side is given as its failing and its passing packages.
fn counts_of(having: (Size, Size), lacking: (Size, Size)) -> Counts {
  Counts {
    having: Tally { failing: having.0, passing: having.1 },
    lacking: Tally { failing: lacking.0, passing: lacking.1 },
  }
}

test "ninety packages keep three quarters of their gap" {
  found = counts_of((72, 18), (200, 800))
  expect gap(found) == 60 * point
  expect score(found) == 45 * point
}

test "two failures out of two score less than sixty out of a hundred and twenty" {
  expect score(counts_of((2, 0), (200, 800))) == 5 * point
  expect score(counts_of((60, 60), (200, 800))) == 24 * point
}

test "a tiny group to compare with is discounted too" {
  expect score(counts_of((800, 200), (0, 2))) == 5 * point
}

test "a facet that goes with passing scores below zero" {
  expect score(counts_of((0, 30), (200, 800))) == -10 * point
}

test "with nothing to compare, the score is zero" {
  expect score(counts_of((50, 0), (0, 0))) == 0
  expect score(counts_of((0, 0), (50, 50))) == 0
  expect score(counts_of((0, 0), (0, 0))) == 0
}
