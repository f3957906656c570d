// Packages for the tests of the rules.
import ./facets { Facet }
import ./files { File }
import ./packages { Difference, Outcome, Package }

pub fn sample(name: Str, outcome: Outcome, facets: [Facet], lines: Size = 100) -> Package {
  Package { name, facets, outcome, lines }
}

pub fn failure(name: Str, facets: [Facet], files: [File], lines: Size = 100) -> Package {
  differences = files.map(file => Difference { file, first: "1", second: "2" })
  Package { name, facets, outcome: :failing, lines, differences }
}

// Returns packages that differ only in their outcome.
pub fn batch(
  facets: [Facet],
  failing: Size = 0,
  passing: Size = 0,
  untested: Size = 0,
) -> List<Package> {
  List.filled(failing, sample("failing", :failing, facets))
    + List.filled(passing, sample("passing", :passing, facets))
    + List.filled(untested, sample("untested", :untested, facets))
}

pub fn names(packages: [Package]) -> List<Text> { packages.map(package => package.name) }
