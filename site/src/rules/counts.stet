// Counts of failing and passing packages. An untested package is neither.
import ./facets { Facet }
import ./packages { Package }

pub data Tally { failing: Size = 0, passing: Size = 0 }

// The four counts that the page shows for a facet or a pair.
pub data Counts { having: Tally, lacking: Tally }

pub fn Tally.tested(self) -> Int { Int(@failing) + @passing }

pub fn tally(packages: [Package]) -> Tally {
  Tally {
    failing: packages.count(package => package.outcome == :failing),
    passing: packages.count(package => package.outcome == :passing),
  }
}

pub spec fn has_each(package: Package, facets: [Facet]) -> Bool {
  every facet in facets { package.facets.has(facet) }
}

// A package that has only one half of a pair counts as lacking the pair.
pub spec fn are_exact(counts: Counts, packages: [Package], facets: [Facet]) -> Bool {
  counts.having.failing == packages.count(it => it.outcome == :failing and has_each(it, facets))
    and counts.having.passing
      == packages.count(it => it.outcome == :passing and has_each(it, facets))
    and counts.lacking.failing
      == packages.count(it => it.outcome == :failing and not has_each(it, facets))
    and counts.lacking.passing
      == packages.count(it => it.outcome == :passing and not has_each(it, facets))
}

pub fn count(packages: [Package], facets: [Facet]) -> Counts {
  claim are_exact(result, packages, facets)

  // Each tested package is counted once, and no untested one is.
  claim result.having.tested() + result.lacking.tested()
    == packages.count(it => it.outcome != :untested)

  var having = Tally {}, lacking = Tally {}
  for package in packages {
    edit side = if facets.all(facet => package.facets.has(facet)) { having } else { lacking }
    match package.outcome {
      :failing => side.failing += 1
      :passing => side.passing += 1
      :untested => {}
    }
  }

  Counts { having, lacking }
}

pub proof fn untested_changes_nothing(
  before: [Package],
  extra: Package,
  after: [Package],
  facets: [Facet],
  counts: Counts,
) {
  require extra.outcome == :untested
  claim are_exact(counts, before + [extra] + after, facets)
    == are_exact(counts, before + after, facets)
}
