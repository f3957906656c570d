// Which failures would pass if some causes were fixed.
import ./causes { Cause, Notebook, is_set_aside, is_taken_out, is_under }
import ./files { File }
import ./groups { is_in }
import ./packages { Package }

// A group accounts for the files that it names, in its own packages only. Those leave out any that
// were taken out of its cause.
spec fn is_accounted_for(file: File, package: Package, causes: [Cause]) -> Bool {
  any cause in causes {
    not is_taken_out(package, cause)
      and any group in cause.groups { group.files.has(file) and is_in(package, group) }
  }
}

// If nothing is known to differ in a failure, then no fix is known to make it pass.
pub spec fn would_pass(package: Package, causes: [Cause]) -> Bool {
  package.outcome == :failing
    and package.differences.size > 0
    and every difference in package.differences {
      is_accounted_for(difference.file, package, causes)
    }
}

pub spec fn name_a_file(causes: [Cause]) -> Bool {
  any cause in causes {
    any group in cause.groups { group.files.size > 0 }
  }
}

pub fn would_pass_with(package: Package, causes: [Cause]) -> Bool {
  claim result == would_pass(package, causes)
  claim if result { name_a_file(causes) }

  package.is_failing() and not package.differences.is_empty() and package.differences.all(it => {
    causes.any(cause => {
      cause.groups.any(group => group.files.has(it.file) and group.has(package))
        and not cause.leaves_out(package)
    })
  })
}

// Returns how many packages would pass, each counted once. Unless a file is named, there's no
// figure.
pub fn would_pass_count(packages: [Package], causes: [Cause]) -> Size? {
  claim if name_a_file(causes) {
    result is some(count) and count == packages.count(it => would_pass(it, causes))
  } else {
    result is none
  }

  if causes.all(cause => cause.groups.all(group => group.files.is_empty())) { return none }
  packages.count(package => would_pass_with(package, causes))
}

// No fix is credited with a package that isn't its own, or that differs in a file it doesn't name.
pub proof fn no_false_promise(package: Package, cause: Cause) {
  require would_pass(package, [cause])
  claim package.outcome == :failing and is_under(package, cause)
  claim every difference in package.differences {
    any group in cause.groups { group.files.has(difference.file) }
  }
}

// The panel's figures can't contradict each other: no more would pass with one fix than with all
// of them, and nothing that's unexplained would pass.
pub proof fn figures_agree(packages: [Package], notebook: Notebook, cause: Cause) {
  require notebook.causes.has(cause)

  spec alone = would_pass_count(packages, [cause]) else 0
  spec together = would_pass_count(packages, notebook.causes) else 0
  claim alone <= packages.count(it => it.outcome == :failing and is_under(it, cause))
  claim alone
    <= together
    <= packages.count(it => it.outcome == :failing and is_set_aside(it, notebook))
}
