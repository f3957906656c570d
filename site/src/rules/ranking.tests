import ./samples { batch }

fn labels(leads: [Lead]) -> List<Text> { leads.map(lead => lead.group().label()) }

test "a pair comes first when it takes both halves to fail" {
  packages = batch([:make, :gzip], failing: 50)
    + batch([:make], passing: 50)
    + batch([:go, :gzip], passing: 100)
    + batch([:go], passing: 100)
  expect labels(promoted(packages)) == ["Make + gzip", "Make", "gzip"]
}

test "a bystander doesn't make a pair with a strong facet" {
  packages = batch([:make, :sphinx], failing: 50)
    + batch([:go, :sphinx], failing: 50)
    + batch([:make], passing: 100)
    + batch([:go], passing: 100)
  expect labels(promoted(packages)) == ["Sphinx"]
}

test "a tiny group that always fails ranks below a large one that often does" {
  packages = batch([:jam], failing: 3, untested: 500)
    + batch([:meson], failing: 60, passing: 60)
    + batch([:go], failing: 10, passing: 190)
  expect labels(ranked_facets(packages, :tool)) == ["Meson", "Jam", "Go"]
  expect labels(promoted(packages)) == ["Meson"]
}

test "a facet that the whole list has isn't offered" {
  packages = batch([:make, :ar, :gzip], failing: 5) + batch([:make, :ar], passing: 5)
  expect labels(ranked_facets(packages, :tool)) == []
  expect labels(ranked_facets(packages, :helper)) == ["gzip"]
}

test "nothing stands out unless some packages fail and some pass" {
  expect promoted([]) == []
  expect promoted(batch([:make], failing: 90) + batch([:go], failing: 90)) == []
  expect promoted(batch([:make], failing: 90) + batch([:go], untested: 90)) == []
}

// Half of the 30 with Make fail, and three tenths of the rest. That gap of 20 keeps half.
test "a facet that scores exactly ten is a lead, and one just under isn't" {
  others = batch([], failing: 300, passing: 700)
  make = batch([:make], failing: 15, passing: 15)
  expect promoted(make + others).map(lead => (lead.group().label(), lead.score)) == [("Make", 1000)]
  expect promoted(make + others + batch([], failing: 1)) == []
}

test "a pair that only ties with a half isn't a lead" {
  packages =
    batch([:make, :gzip], failing: 50) + batch([:make], passing: 20) + batch([:go], passing: 200)
  expect labels(promoted(packages)) == ["gzip", "Make"]
}
