// Taking a failure out of a cause, and returning it.
part of causes

// Each cause has the same packages under it as before, apart from this one.
spec fn moves_only_this_package(package: Package, before: [Cause], after: [Cause]) -> Bool {
  after.size == before.size and every at in 0..before.size {
    every other: Package {
      other.name == package.name or is_under(other, after[at]) == is_under(other, before[at])
    }
  }
}

// It's refused unless the package is a failure that's under the cause that she was shown.
pub fn Notebook.take_out(edit self, package: Package, seen: Cause) {
  spec before = old @causes
  claim if old @find_seen_exactly(seen) is some(at)
      and package.outcome == :failing
      and is_under(package, before[at]) {
    taken_out = before[at].taken_out + [package.name]
    succeeds
      and @causes == before.with_item_at(at, Cause { ..before[at], taken_out })
      and not is_under(package, @causes[at])
  } else {
    fails and @causes == before
  }

  claim moves_only_this_package(package, before, @causes)
  claim changes_only_the_seen_cause(seen, before, @causes)
  claim if has_distinct_names(old self) { has_distinct_names(self) }

  at = @find_seen_exactly(seen) else fail Refused {}
  if not package.is_failing() or not @causes[at].covers(package) { fail Refused {} }
  @causes[at].taken_out.push(package.name)
}

// It's refused unless the package is taken out of the cause that she was shown.
pub fn Notebook.return_package(edit self, package: Package, seen: Cause) {
  spec before = old @causes
  claim if old @find_seen_exactly(seen) is some(at) and is_taken_out(package, before[at]) {
    taken_out = before[at].taken_out.filter(name => name != package.name)
    succeeds
      and @causes == before.with_item_at(at, Cause { ..before[at], taken_out })
      and not is_taken_out(package, @causes[at])
  } else {
    fails and @causes == before
  }

  claim moves_only_this_package(package, before, @causes)
  claim changes_only_the_seen_cause(seen, before, @causes)
  claim if has_distinct_names(old self) { has_distinct_names(self) }

  at = @find_seen_exactly(seen) else fail Refused {}
  if not @causes[at].leaves_out(package) { fail Refused {} }
  @causes[at].taken_out.retain(name => name != package.name)
}

// A claim can't call a method that edits, so it calls these.
fn after_taking_out(notebook: Notebook, package: Package, seen: Cause) -> Notebook? {
  var after = notebook
  after.take_out(package, seen) catch Refused(_) { return none }
  after
}

fn after_returning(notebook: Notebook, package: Package, seen: Cause) -> Notebook? {
  var after = notebook
  after.return_package(package, seen) catch Refused(_) { return none }
  after
}

pub proof fn returning_reverses_taking_out(notebook: Notebook, package: Package, seen: Cause) {
  claim if after_taking_out(notebook, package, seen) is some(after) {
    after_returning(after, package, seen) == notebook
  }
}
