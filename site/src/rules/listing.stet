// Makes the list that the volunteer is looking at, which the leads and the facets are counted in.
import ./causes { Notebook, after_setting_aside, is_kept_out, is_set_aside }
import ./counts { Counts, are_exact, has_each, tally }
import ./differences { what_differs }
import ./facets { Facet }
import ./files { File }
import ./groups { Group, is_in, is_kept_by, meets }
import ./packages { Outcome, Package, fails_in }
import ./progress { progress }

// All that decides which packages are listed.
pub data Scope { filter: Group, notebook: Notebook, includes_set_aside: Bool = false }

// `set_aside_count` is how many packages match the filter and are set aside, listed or not.
pub data Listing { packages: List<Package>, set_aside_count: Size }

pub spec fn is_listed(package: Package, scope: Scope) -> Bool {
  is_kept_by(package, scope.filter)
    and (scope.includes_set_aside or not is_set_aside(package, scope.notebook))
}

pub fn listing(archive: [Package], scope: Scope) -> Listing {
  claim result.packages == archive.filter(it => is_listed(it, scope))
  claim result.set_aside_count
    == archive.count(it => is_kept_by(it, scope.filter) and is_set_aside(it, scope.notebook))

  matching = archive.filter(package => scope.filter.keeps(package))
  remaining = matching.filter(package => not scope.notebook.covers(package))
  proof filter_twice(
    archive,
    it => is_kept_by(it, scope.filter),
    it => not is_set_aside(it, scope.notebook),
  )
  set_aside_count = matching.size - remaining.size
  Listing { packages: if scope.includes_set_aside { matching } else { remaining }, set_aside_count }
}

proof fn filter_twice(
  packages: [Package],
  first: fn(Package) -> Bool,
  second: fn(Package) -> Bool,
) {
  claim identical(
    packages.filter(first).filter(second),
    packages.filter(it => first(it) and second(it)),
  )

  if packages.size > 0 { filter_twice(packages[..packages.size - 1], first, second) }
}

// What's counted in the list is what the archive has that meets the filter and isn't left out.
proof fn counts_in_the_list(archive: [Package], scope: Scope, is_counted: fn(Package) -> Bool) {
  claim listing(archive, scope).packages.count(is_counted)
    == archive.count(it => is_listed(it, scope) and is_counted(it))
}

spec fn stays(package: Package, group: Group, notebook: Notebook, name: Str) -> Bool {
  not is_in(package, group) or is_kept_out(package, notebook, name)
}

// Setting a group aside takes all of it out of the list, whatever its results, and nothing else.
// Only the failures that were taken out of the cause that it joins stay.
pub proof fn group_leaves_the_list(archive: [Package], scope: Scope, group: Group, name: Str) {
  require not scope.includes_set_aside
  claim if after_setting_aside(scope.notebook, group, name) returns notebook {
    listing(archive, Scope { ..scope, notebook }).packages
      == listing(archive, scope).packages.filter(it => stays(it, group, scope.notebook, name))
  }

  filter_twice(archive, it => is_listed(it, scope), it => stays(it, group, scope.notebook, name))
  if after_setting_aside(scope.notebook, group, name) returns notebook {
    filter_same(
      archive,
      it => is_listed(it, Scope { ..scope, notebook }),
      it => is_listed(it, scope) and stays(it, group, scope.notebook, name),
    )
  }
}

// With no filter, the failures that are listed are the unexplained ones.
pub proof fn list_agrees_with_the_total(archive: [Package], notebook: Notebook) {
  claim tally(listing(archive, Scope { filter: Group {}, notebook }).packages).failing
    == progress(archive, notebook).unexplained

  counts_in_the_list(archive, Scope { filter: Group {}, notebook }, it => it.outcome == :failing)
}

// Narrowing to a row of "What differs" leaves as many failures as it said, and drops nothing else.
pub proof fn narrowing_to_a_file_keeps_its_count(archive: [Package], scope: Scope, file: File) {
  spec before = listing(archive, scope).packages
  claim if scope.filter.with_file(file) returns filter {
    after = listing(archive, Scope { ..scope, filter }).packages
    after == before.filter(it => it.outcome != :failing or fails_in(it, file))
      and every row in what_differs(before) {
        if row.file == file { tally(after).failing == row.failing }
      }
  }

  if scope.filter.with_file(file) returns filter { list_with_a_file(archive, scope, filter, file) }
}

proof fn list_with_a_file(archive: [Package], scope: Scope, filter: Group, file: File) {
  require every it: Package {
    is_kept_by(it, filter)
      == (is_kept_by(it, scope.filter) and (it.outcome != :failing or fails_in(it, file)))
  }

  spec narrowed = Scope { ..scope, filter }
  spec before = listing(archive, scope).packages
  spec after = listing(archive, narrowed).packages
  claim after == before.filter(it => it.outcome != :failing or fails_in(it, file))
  claim tally(after).failing == before.count(it => fails_in(it, file))

  filter_twice(
    archive,
    it => is_listed(it, scope),
    it => it.outcome != :failing or fails_in(it, file),
  )
  filter_same(
    archive,
    it => is_listed(it, narrowed),
    it => is_listed(it, scope) and (it.outcome != :failing or fails_in(it, file)),
  )
  counts_in_the_list(archive, narrowed, it => it.outcome == :failing)
  counts_in_the_list(archive, scope, it => fails_in(it, file))
}

// Narrowing to a lead lists just the packages that it was counted with. That's also the group that
// its card sets aside, so no package outside the filter goes along with it.
pub proof fn narrowing_keeps_the_counts(
  archive: [Package],
  scope: Scope,
  facets: [Facet],
  counts: Counts,
) {
  require are_exact(counts, listing(archive, scope).packages, facets)
  require counts.having.failing > 0

  spec filter = scope.filter.narrowed_by(Group.having(facets).conditions)
  claim every it: Package {
    is_kept_by(it, filter) == (is_kept_by(it, scope.filter) and has_each(it, facets))
  }

  claim every it: Package {
    is_in(it, filter) == (is_in(it, scope.filter) and has_each(it, facets))
  }

  claim tally(listing(archive, Scope { ..scope, filter }).packages) == counts.having

  prove every it: Package {
    meets(it, filter.conditions) == (meets(it, scope.filter.conditions) and has_each(it, facets))
  }

  narrowed_count(archive, scope, filter, facets, :failing)
  narrowed_count(archive, scope, filter, facets, :passing)
}

proof fn narrowed_count(
  archive: [Package],
  scope: Scope,
  filter: Group,
  facets: [Facet],
  outcome: Outcome,
) {
  require every it in archive {
    is_kept_by(it, filter) == (is_kept_by(it, scope.filter) and has_each(it, facets))
  }

  spec narrowed = Scope { ..scope, filter }
  claim listing(archive, narrowed).packages.count(it => it.outcome == outcome)
    == listing(archive, scope).packages.count(it => it.outcome == outcome and has_each(it, facets))

  counts_in_the_list(archive, narrowed, it => it.outcome == outcome)
}
