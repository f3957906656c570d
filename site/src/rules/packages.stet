import ./facets { Facet, Kind }
import ./files { File }

// What happened when a package was built twice. It fails if the two builds differ.
pub type Outcome = failing | passing | untested

// A file that came out differently, as it was in each build.
pub data Difference { file: File, first: Text, second: Text }

pub data Package {
  key name: Text,
  facets: List<Facet>,
  outcome: Outcome,
  lines: Size,
  differences: List<Difference> = [],
}

pub fn Package.is_failing(self) -> Bool { @outcome == :failing }

// What the claims mean by a failure that differs in a file.
pub spec fn fails_in(package: Package, file: File) -> Bool {
  package.outcome == :failing and any difference in package.differences { difference.file == file }
}

pub fn Package.fails_in(self, file: File) -> Bool {
  claim result == fails_in(self, file)

  @is_failing() and @differences.any(difference => difference.file == file)
}

pub fn Package.facets_of(self, kind: Kind) -> List<Facet> { @facets.filter(it => it.kind == kind) }
