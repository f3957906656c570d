// Counts of failing and passing packages. An untested package is neither.
import ./facets { Facet }
import ./packages { Outcome, Package }

pub data Tally { failing: Size = 0, passing: Size = 0 }

// The four counts that the page shows for a facet or a pair.
pub data Counts { having: Tally, lacking: Tally }

pub fn Tally.tested(self) -> Int {
  claim result == @failing + @passing

  Int(@failing) + @passing
}

pub fn tally(packages: [Package]) -> Tally {
  claim result.failing == packages.count(it => it.outcome == :failing)
  claim result.passing == packages.count(it => it.outcome == :passing)

  Tally {
    failing: packages.count(package => package.outcome == :failing),
    passing: packages.count(package => package.outcome == :passing),
  }
}

pub spec fn has_each(package: Package, facets: [Facet]) -> Bool {
  every facet in facets { package.facets.has(facet) }
}

spec fn number_having(packages: [Package], facets: [Facet], outcome: Outcome) -> Int {
  packages.count(it => it.outcome == outcome and has_each(it, facets))
}

// A package that has only one half of a pair counts as lacking the pair.
spec fn number_lacking(packages: [Package], facets: [Facet], outcome: Outcome) -> Int {
  packages.count(it => it.outcome == outcome and not has_each(it, facets))
}

pub spec fn are_exact(counts: Counts, packages: [Package], facets: [Facet]) -> Bool {
  counts.having.failing == number_having(packages, facets, :failing)
    and counts.having.passing == number_having(packages, facets, :passing)
    and counts.lacking.failing == number_lacking(packages, facets, :failing)
    and counts.lacking.passing == number_lacking(packages, facets, :passing)
}

pub fn count(packages: [Package], facets: [Facet]) -> Counts {
  claim are_exact(result, packages, facets)

  // Each tested package is counted once, and no untested one is.
  claim result.having.tested() + result.lacking.tested()
    == packages.count(it => it.outcome != :untested)

  var having = Tally {}, lacking = Tally {}
  for package in packages {
    edit side = if facets.all(facet => package.facets.has(facet)) { having } else { lacking }
    match package.outcome {
      :failing => side.failing += 1
      :passing => side.passing += 1
      :untested => {}
    }
  }

  Counts { having, lacking }
}

// Returns the counts for `first` paired with each of `seconds`. There are some 600 pairs in all, so
// this saves time by going through only the packages that have `first`.
pub fn count_pairs(packages: [Package], first: Facet, seconds: [Facet]) -> List<Counts> {
  claim result.size == seconds.size
  claim every at, counts in result { are_exact(counts, packages, [first, seconds[at]]) }

  all = tally(packages)
  having_first = packages.filter(package => package.facets.has(first))
  var found = List<Counts>()
  for done, second in seconds {
    invariant found.size == done
    invariant every at, counts in found { are_exact(counts, packages, [first, seconds[at]]) }

    having = count(having_first, [second]).having
    lacking = Tally { failing: all.failing - having.failing, passing: all.passing - having.passing }
    proof pair_follows(packages, first, second, :failing)
    proof pair_follows(packages, first, second, :passing)
    prove having.failing == number_having(having_first, [second], :failing)
    prove having.failing == number_having(packages, [first, second], :failing)
    prove having.passing == number_having(packages, [first, second], :passing)
    prove lacking.failing == number_lacking(packages, [first, second], :failing)
    prove lacking.passing == number_lacking(packages, [first, second], :passing)
    prove are_exact(Counts { having, lacking }, packages, [first, second])
    found.push(Counts { having, lacking })
  }

  found
}

proof fn pair_follows(packages: [Package], first: Facet, second: Facet, outcome: Outcome) {
  spec both = number_having(packages, [first, second], outcome)
  claim both == number_having(packages.filter(it => it.facets.has(first)), [second], outcome)
  claim both + number_lacking(packages, [first, second], outcome)
    == packages.count(it => it.outcome == outcome)

  if packages.size > 0 {
    pair_follows(packages[..packages.size - 1], first, second, outcome)
  }
}

pub proof fn untested_changes_nothing(
  before: [Package],
  extra: Package,
  after: [Package],
  facets: [Facet],
  counts: Counts,
) {
  require extra.outcome == :untested
  claim are_exact(counts, before + [extra] + after, facets)
    == are_exact(counts, before + after, facets)
}
