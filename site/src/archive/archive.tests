import ../rules/counts { Tally, tally }
import ../rules/ranking { promoted }

// If this fails, the archive has changed, and so has the meaning of every saved cause.
test "the archive is the same every time" {
  packages = made_up_packages()
  expect Set.of(packages.map(package => package.name)).size == 4000
  expect tally(packages) == Tally { failing: 929, passing: 2706 }
}

test "a package has one build tool, and has differences just if it fails" {
  for package in made_up_packages() {
    expect package.facets.count(facet => facet.kind == :tool) == 1
    expect package.differences.is_empty() != package.is_failing()
  }
}

test "setting aside each top lead in turn finds every planted fault, and no false one" {
  var left = made_up_packages(), found = List<List<Facet>>()
  while promoted(left).first() is some(top) {
    found.push(top.facets)
    left.retain(package => not top.group().has(package))
  }

  planted = faults.map(fault => fault.needs).filter(needs => not needs.is_empty())
  for needs in planted { expect found.has(needs) }
  for facets in found {
    expect planted.any(needs => needs.all(facet => facets.has(facet)))
  }
}
