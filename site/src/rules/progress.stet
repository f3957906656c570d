// How many failures have a suspected cause, and how many are still unexplained.
import ./causes {
  Cause, Notebook, after_setting_aside, causes_over, is_set_aside, is_taken_out, is_under,
}
import ./groups { Group, is_in }
import ./packages { Package }

// `shared` counts the explained failures that are under more than one cause.
pub data Progress { failing: Size, explained: Size, unexplained: Size, shared: Size }

spec fn is_unexplained(package: Package, notebook: Notebook) -> Bool {
  package.outcome == :failing and every cause in notebook.causes {
    is_taken_out(package, cause) or every group in cause.groups { not is_in(package, group) }
  }
}

pub fn progress(packages: [Package], notebook: Notebook) -> Progress {
  claim result.unexplained == packages.count(it => is_unexplained(it, notebook))

  // A failure is subtracted once, however many causes it's under.
  claim result.unexplained
    == packages.count(it => it.outcome == :failing)
      - packages.count(it => it.outcome == :failing and causes_over(it, notebook) >= 1)
  claim result.explained + result.unexplained
    == result.failing
    == packages.count(it => it.outcome == :failing)

  claim result.shared
    == packages.count(it => it.outcome == :failing and causes_over(it, notebook) >= 2)

  failing = packages.count(it => it.is_failing())
  explained = packages.count(it => it.is_failing() and notebook.covers(it))
  shared = packages.count(it => it.is_failing() and notebook.cause_count(it) > 1)
  Progress { failing, explained, unexplained: failing - explained, shared }
}

// A failure that's in several of the cause's groups counts once.
pub fn failing_under(packages: [Package], cause: Cause) -> Size {
  claim result == packages.count(it => it.outcome == :failing and is_under(it, cause))

  packages.count(it => it.is_failing() and cause.covers(it))
}

pub fn taken_out_of(packages: [Package], cause: Cause) -> List<Package> {
  claim is_permutation(result, packages.filter(it => is_taken_out(it, cause)))
  claim every at in 1..result.size { result[at - 1].name <= result[at].name }

  packages.filter(it => cause.leaves_out(it)).sorted_by(it => it.name[..])
}

// Someone who adds up the causes' counts gets the number explained, unless the page says that some
// failures are shared. In that case she gets more, by at least that many.
pub proof fn causes_add_up(packages: [Package], notebook: Notebook) {
  spec totals = progress(packages, notebook)
  spec added = notebook.causes.sum(cause => failing_under(packages, cause))
  claim added >= totals.explained + totals.shared
  claim if totals.shared == 0 { added == totals.explained }

  sum_by_rows_or_columns(
    notebook.causes,
    packages,
    (cause, it) => if it.outcome == :failing and is_under(it, cause) { 1 } else { 0 },
    cause => failing_under(packages, cause),
    it => if it.outcome == :failing { causes_over(it, notebook) } else { 0 },
  )
}

// Of a group's unexplained failures, the total would `fall` by those that setting it aside
// explains. The rest are `kept_out`, since they were taken out of the cause that it joins.
pub data Forecast { fall: Size, kept_out: Size }

spec fn is_covered_by(package: Package, group: Group, joined: Cause?) -> Bool {
  is_in(package, group) and not (joined is some(cause) and is_taken_out(package, cause))
}

pub fn forecast(packages: [Package], notebook: Notebook, group: Group, joined: Cause?) -> Forecast {
  claim result.fall
    == packages.count(it => is_unexplained(it, notebook) and is_covered_by(it, group, joined))

  claim result.fall + result.kept_out
    == packages.count(it => is_unexplained(it, notebook) and is_in(it, group))

  left = packages.filter(it => it.is_failing() and group.has(it) and not notebook.covers(it))
  kept_out = left.count(it => joined is some(cause) and cause.leaves_out(it))
  Forecast { fall: left.size - kept_out, kept_out }
}

// The fall that the dialog promises is the one that happens, whichever cause the group goes under.
pub proof fn total_falls_as_promised(
  packages: [Package],
  before: Notebook,
  group: Group,
  name: Str,
) {
  claim if after_setting_aside(before, group, name) returns after {
    progress(packages, after).unexplained
      == progress(packages, before).unexplained
        - forecast(packages, before, group, before.cause_named(name)).fall
  }

  if after_setting_aside(before, group, name) returns after {
    total_falls_by_the_newly_covered(packages, before, group, before.cause_named(name), after)
  }
}

proof fn total_falls_by_the_newly_covered(
  packages: [Package],
  before: Notebook,
  group: Group,
  joined: Cause?,
  after: Notebook,
) {
  require every it in packages {
    is_set_aside(it, after) == (is_set_aside(it, before) or is_covered_by(it, group, joined))
  }

  claim progress(packages, after).unexplained
    == progress(packages, before).unexplained
      - packages.count(it => is_unexplained(it, before) and is_covered_by(it, group, joined))
}
