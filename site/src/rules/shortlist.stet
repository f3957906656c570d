// Picks a few small packages to investigate for each cause, and for what's still unexplained.
import ./causes { Cause, Notebook, causes_over, is_set_aside, is_taken_out, is_under }
import ./fixes { would_pass_with, name_a_file, would_pass, would_pass_count }
import ./packages { Package }

const pick_count = 3

// The errand for the unexplained failures has no cause. There's a figure for how many
// `would_pass` only if its cause names a file.
pub data Errand {
  cause: Cause?,
  failing: Size,
  would_pass: Size?,
  taken_out: Size,
  picks: List<Package>,
}

pub fn Errand.title(self) -> Text { @cause?.name else "Still unexplained" }

// It fails, and it's under this cause. For no cause, it's under none at all.
spec fn belongs(package: Package, cause: Cause?, notebook: Notebook) -> Bool {
  package.outcome == :failing
    and if cause is some(it) { is_under(package, it) } else { not is_set_aside(package, notebook) }
}

// No package is picked twice, and none that's passed over is smaller than one that's picked.
spec fn are_the_smallest(picks: [Package], candidates: [Package]) -> Bool {
  picks.size == min(3, candidates.size)
    and (every pick in picks { picks.count_of(pick) <= candidates.count_of(pick) })
    and (every pick in picks { candidates.has(pick) })
    and every other in candidates {
      picks.has(other) or every pick in picks { pick.lines <= other.lines }
    }
}

// Of a cause's failures, those that it alone would make pass, if there are any. Otherwise it's
// those that have no other cause, if any do.
spec fn best_tests(failures: [Package], cause: Cause, notebook: Notebook) -> [Package] {
  that_would_pass = failures.filter(it => would_pass(it, [cause]))
  unshared = failures.filter(it => causes_over(it, notebook) == 1)
  if not that_would_pass.is_empty() {
    that_would_pass
  } else if not unshared.is_empty() {
    unshared
  } else {
    failures
  }
}

// It counts all of its cause's failures, those that would pass and those that were taken out, and
// picks from the best tests.
spec fn is_right(errand: Errand, packages: [Package], notebook: Notebook) -> Bool {
  opaque

  failures = packages.filter(it => belongs(it, errand.cause, notebook))
  errand.failing == failures.size
    and if errand.cause is some(cause) {
      are_the_smallest(errand.picks, best_tests(failures, cause, notebook))
        and errand.taken_out == packages.count(it => is_taken_out(it, cause))
        and if name_a_file([cause]) {
          errand.would_pass is some(count)
            and count == packages.count(it => would_pass(it, [cause]))
        } else {
          errand.would_pass is none
        }
    } else {
      are_the_smallest(errand.picks, failures)
        and errand.would_pass is none
        and errand.taken_out == 0
    }
}

fn smallest_failures(packages: [Package]) -> List<Package> {
  claim are_the_smallest(result, packages.filter(it => it.outcome == :failing))

  by_size = packages.filter(it => it.outcome == :failing).sorted_by(it => it.lines)
  by_size[..min(pick_count, by_size.size)]
}

// A package that would pass is the fairest test of a fix. Failing that, one with two causes may go
// on failing after a good fix, so it's only picked as a last resort.
fn picks_for(cause: Cause, failures: [Package], notebook: Notebook) -> List<Package> {
  proved require every it in failures { it.outcome == :failing }
  claim are_the_smallest(result, best_tests(failures, cause, notebook))

  causes = [cause]
  that_would_pass = failures.filter(it => would_pass_with(it, causes))
  prove identical(that_would_pass, failures.filter(it => would_pass(it, [cause])))
  proof filter_all(that_would_pass, it => it.outcome == :failing)
  if not that_would_pass.is_empty() { return smallest_failures(that_would_pass) }

  unshared = failures.filter(it => notebook.cause_count(it) == 1)
  prove identical(unshared, failures.filter(it => causes_over(it, notebook) == 1))
  smallest_failures(if unshared.is_empty() { failures } else { unshared })
}

fn errand_for(cause: Cause, packages: [Package], notebook: Notebook) -> Errand {
  claim result.cause == cause and is_right(result, packages, notebook)

  covered = packages.filter(it => it.is_failing() and cause.covers(it))
  Errand {
    cause,
    failing: covered.size,
    would_pass: would_pass_count(packages, [cause]),
    taken_out: packages.count(it => cause.leaves_out(it)),
    picks: picks_for(cause, covered, notebook),
  }
}

fn errand_for_the_rest(packages: [Package], notebook: Notebook) -> Errand {
  claim result.cause is none and is_right(result, packages, notebook)

  left = packages.filter(it => it.is_failing() and not notebook.covers(it))
  Errand {
    cause: none,
    failing: left.size,
    would_pass: none,
    taken_out: 0,
    picks: smallest_failures(left),
  }
}

// The cause with the most failures comes first.
pub fn shortlist(packages: [Package], notebook: Notebook) -> List<Errand> {
  claim every errand in result { is_right(errand, packages, notebook) }

  // Nobody is sent to a package that passes, or that isn't under the cause that it's listed for.
  claim every errand in result {
    every pick in errand.picks { packages.has(pick) and belongs(pick, errand.cause, notebook) }
  }

  claim every errand in result {
    errand.picks.size > 0 and if errand.cause is some(cause) { notebook.causes.has(cause) }
  }

  // No failure is forgotten. Each of its causes has an errand, or else the unexplained ones do.
  claim every package in packages {
    (every cause in notebook.causes {
      if belongs(package, cause, notebook) { has_errand(result, cause) }
    }) and if belongs(package, none, notebook) { has_errand(result, none) }
  }

  var errands = notebook.causes.map(cause => errand_for(cause, packages, notebook))
  prove every at, cause in notebook.causes { errands[at].cause == cause }
  prove every cause in notebook.causes { has_errand(errands, cause) }
  errands.sort_by(errand => -errand.failing)
  prove every cause in notebook.causes { has_errand(errands, cause) }
  errands.push(errand_for_the_rest(packages, notebook))
  prove every cause in notebook.causes { has_errand(errands, cause) }
  prove has_errand(errands, none)
  prove every errand in errands { is_right(errand, packages, notebook) }
  prove every errand in errands { is_useful(errand, packages, notebook) } by {
    right_is_useful(errand, packages, notebook)
  }

  errands.filter(errand => errand.failing > 0)
}

spec fn has_errand(errands: [Errand], cause: Cause?) -> Bool {
  any errand in errands { errand.cause == cause }
}

spec fn is_useful(errand: Errand, packages: [Package], notebook: Notebook) -> Bool {
  (every pick in errand.picks { packages.has(pick) and belongs(pick, errand.cause, notebook) })
    and (errand.picks.size > 0) == (errand.failing > 0)
    and every package in packages {
      if belongs(package, errand.cause, notebook) { errand.failing > 0 }
    }
}

proof fn right_is_useful(errand: Errand, packages: [Package], notebook: Notebook) {
  require is_right(errand, packages, notebook)
  claim is_useful(errand, packages, notebook)
}
