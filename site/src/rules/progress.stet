// How many failures have a suspected cause, and how many are still unexplained.
import ./causes { Notebook, causes_over, is_set_aside }
import ./groups { Group, is_in }
import ./packages { Package }

// `shared` counts the explained failures that are under more than one cause.
pub data Progress { failing: Size, explained: Size, unexplained: Size, shared: Size }

spec fn is_unexplained(package: Package, notebook: Notebook) -> Bool {
  package.outcome == :failing and every cause in notebook.causes {
    every group in cause.groups { not is_in(package, group) }
  }
}

pub fn progress(packages: [Package], notebook: Notebook) -> Progress {
  claim result.unexplained == packages.count(it => is_unexplained(it, notebook))

  // A failure is subtracted once, however many causes it's under.
  claim result.unexplained
    == packages.count(it => it.outcome == :failing)
      - packages.count(it => it.outcome == :failing and causes_over(it, notebook) >= 1)
  claim result.explained + result.unexplained
    == result.failing
    == packages.count(it => it.outcome == :failing)

  failing = packages.count(it => it.is_failing())
  explained = packages.count(it => it.is_failing() and notebook.covers(it))
  shared = packages.count(it => it.is_failing() and notebook.cause_count(it) > 1)
  Progress { failing, explained, unexplained: failing - explained, shared }
}

// Returns how far the unexplained total would fall if the group were set aside.
pub fn newly_explained(packages: [Package], notebook: Notebook, group: Group) -> Size {
  claim result == packages.count(it => is_unexplained(it, notebook) and is_in(it, group))

  packages.count(it => it.is_failing() and group.has(it) and not notebook.covers(it))
}

// The `require` is what `Notebook.set_aside` claims, so the fall that the page promises is exact.
pub proof fn total_falls_as_promised(
  packages: [Package],
  before: Notebook,
  group: Group,
  after: Notebook,
) {
  require every it in packages {
    is_set_aside(it, after) == (is_set_aside(it, before) or is_in(it, group))
  }

  claim progress(packages, after).unexplained
    == progress(packages, before).unexplained - newly_explained(packages, before, group)
}
