// The volunteer's suspected causes, and what it means for a package to be under one. The parts in
// causes/ find a cause, read a save and make each kind of change.
import json { Json }
import unicode
import ./groups { Group, are_alike, is_in }
import ./packages { Package }

part causes/names, causes/reading, causes/seen
part causes/setting_aside, causes/putting_back, causes/renaming, causes/taking_out

// A cause keeps its `color` when others are removed, so that it can be recognized on the map.
// `taken_out` has the names of failures that aren't under it, whichever of its groups they're in.
pub data Cause { name: Text, color: Size, groups: List<Group>, taken_out: List<Text> = [] }
pub Cause is Json

pub data Notebook { causes: List<Cause> = [] }
pub Notebook is Json

// A change to an existing cause is given that cause as she was shown it. If the change no longer
// fits, it fails with this, and leaves the notebook as it was.
pub data Refused {}

// The claims use these, and not the methods below, so a slip in a method can't change them.
pub spec fn is_taken_out(package: Package, cause: Cause) -> Bool {
  package.outcome == :failing and any name in cause.taken_out { name == package.name }
}

pub spec fn is_under(package: Package, cause: Cause) -> Bool {
  not is_taken_out(package, cause) and any group in cause.groups { is_in(package, group) }
}

pub spec fn is_set_aside(package: Package, notebook: Notebook) -> Bool {
  any cause in notebook.causes { is_under(package, cause) }
}

pub spec fn causes_over(package: Package, notebook: Notebook) -> Int {
  notebook.causes.count(cause => is_under(package, cause))
}

pub fn Cause.leaves_out(self, package: Package) -> Bool {
  claim result == is_taken_out(package, self)

  package.is_failing() and @taken_out.has(package.name)
}

pub fn Cause.covers(self, package: Package) -> Bool {
  claim result == is_under(package, self)

  @groups.any(group => group.has(package)) and not @leaves_out(package)
}

pub fn Notebook.covers(self, package: Package) -> Bool {
  claim result == is_set_aside(package, self)

  @causes.any(cause => cause.covers(package))
}

pub fn Notebook.cause_count(self, package: Package) -> Size {
  claim result == causes_over(package, self)

  @causes.count(cause => cause.covers(package))
}
