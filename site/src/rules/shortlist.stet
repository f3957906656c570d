// Picks a few small packages to investigate for each cause, and for what's still unexplained.
import ./causes { Cause, Notebook }
import ./packages { Package }

const pick_count = 3

// The errand for the unexplained failures has no cause.
pub data Errand { cause: Cause?, failing: Size, picks: List<Package> }

pub fn Errand.title(self) -> Text { @cause?.name else "Still unexplained" }

fn smallest_failures(packages: [Package]) -> List<Package> {
  claim result.size == min(3, packages.count(it => it.outcome == :failing))
  claim every pick in result { pick.outcome == :failing and packages.has(pick) }

  // No failure that's passed over is smaller than one that's picked.
  claim every other in packages {
    other.outcome != :failing
      or result.has(other)
      or every pick in result { pick.lines <= other.lines }
  }

  by_size = packages.filter(it => it.outcome == :failing).sorted_by(it => it.lines)
  by_size[..min(pick_count, by_size.size)]
}

// A package with two causes may go on failing after a good fix, so it's only picked as a last
// resort.
fn errand_for(cause: Cause, failures: [Package], notebook: Notebook) -> Errand {
  covered = failures.filter(it => cause.covers(it))
  unshared = covered.filter(it => notebook.cause_count(it) == 1)
  picks = smallest_failures(if unshared.is_empty() { covered } else { unshared })
  Errand { cause, failing: covered.size, picks }
}

// The cause whose fix would mend the most packages comes first.
pub fn shortlist(packages: [Package], notebook: Notebook) -> List<Errand> {
  failures = packages.filter(it => it.is_failing())
  var errands = notebook.causes.map(cause => errand_for(cause, failures, notebook))
  errands.sort_by(errand => -errand.failing)
  left = failures.filter(it => not notebook.covers(it))
  errands.push(Errand { cause: none, failing: left.size, picks: smallest_failures(left) })
  errands.filter(errand => errand.failing > 0)
}
