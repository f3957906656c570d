// A group describes packages by the facets that they have or lack, and the files that they differ
// in. A group is what's set aside, and it's also the filter that the list is narrowed by.
import json { Json }
import ./facets { Facet }
import ./files { File }
import ./packages { Package, fails_in }

pub data Condition { facet: Facet, is_present: Bool = true }
pub Condition is Json

// With no conditions and no files, a group has every package. With a file, it has only failures.
pub data Group { conditions: List<Condition> = [], files: List<File> = [] }
pub Group is Json

pub spec fn meets(package: Package, conditions: [Condition]) -> Bool {
  every condition in conditions {
    if condition.is_present {
      package.facets.has(condition.facet)
    } else {
      not package.facets.has(condition.facet)
    }
  }
}

// What the claims mean by being in a group. It shares no code with `Group.has`, so a slip there
// can't change them.
pub spec fn is_in(package: Package, group: Group) -> Bool {
  meets(package, group.conditions) and every file in group.files { fails_in(package, file) }
}

// A filter's files only drop failures.
pub spec fn is_kept_by(package: Package, filter: Group) -> Bool {
  if package.outcome == :failing {
    is_in(package, filter)
  } else {
    meets(package, filter.conditions)
  }
}

pub spec fn are_alike(first: Group, second: Group) -> Bool {
  (every condition: Condition {
    first.conditions.has(condition) == second.conditions.has(condition)
  }) and every file: File { first.files.has(file) == second.files.has(file) }
}

pub fn Condition.label(self) -> Text {
  if @is_present { "{@facet.label}" } else { "no {@facet.label}" }
}

pub fn Group.having(facets: [Facet]) -> Group {
  claim every package: Package {
    is_in(package, result) == every facet in facets { package.facets.has(facet) }
  }

  Group { conditions: facets.map(facet => Condition { facet }) }
}

pub fn Group.is_everything(self) -> Bool { @conditions.is_empty() and @files.is_empty() }

pub fn Group.label(self) -> Text {
  if @is_everything() { return "every package" }
  (@conditions.map(condition => condition.label()) + @files.map(file => "{file.path}")).join(" + ")
}

fn Group.is_met_by(self, package: Package) -> Bool {
  claim result == meets(package, @conditions)

  @conditions.all(condition => package.facets.has(condition.facet) == condition.is_present)
}

pub fn Group.has(self, package: Package) -> Bool {
  claim result == is_in(package, self)

  @is_met_by(package) and @files.all(file => package.fails_in(file))
}

// As a filter, it keeps the packages that don't fail, so that there's something to compare with.
pub fn Group.keeps(self, package: Package) -> Bool {
  claim result == is_kept_by(package, self)

  if package.is_failing() { @has(package) } else { @is_met_by(package) }
}

// A file never takes a passing or an untested package out of the list, and with no file, only the
// facets matter.
pub proof fn files_only_touch_failures(group: Group, package: Package) {
  spec has_the_facets = meets(package, group.conditions)
  claim if package.outcome != :failing and group.files.size > 0 {
    not group.has(package) and group.keeps(package) == has_the_facets
  }

  claim if group.files.size == 0 {
    group.has(package) == has_the_facets and group.keeps(package) == has_the_facets
  }
}

pub fn Group.members(self, packages: [Package]) -> List<Package> {
  claim result == packages.filter(package => is_in(package, self))

  packages.filter(package => @has(package))
}

// A new condition replaces any on the same facet, so that a group can't contradict itself.
pub fn Group.add(edit self, condition: Condition) {
  claim every other: Condition {
    @conditions.has(other)
      == (other == condition or (other.facet != condition.facet and old @conditions.has(other)))
  }

  claim @files == old @files

  @conditions.retain(other => other.facet != condition.facet)
  @conditions.push(condition)
}

pub fn Group.narrowed_by(self, conditions: [Condition]) -> Group {
  // If some package meets the old conditions and the new, then none of them is lost.
  claim every witness: Package {
    if meets(witness, @conditions) and meets(witness, conditions) {
      every package: Package {
        meets(package, result.conditions)
          == (meets(package, @conditions) and meets(package, conditions))
      }
    }
  }

  claim result.files == @files

  var narrowed = self
  for condition in conditions { narrowed.add(condition) }
  narrowed
}

pub fn Group.with_file(take self, file: File) -> Group {
  claim result.conditions == old @conditions
  claim every other: File {
    result.files.has(other) == (other == file or old @files.has(other))
  }

  if not @files.has(file) { @files.push(file) }
  self
}

// The order in which the conditions and the files were chosen doesn't matter.
pub fn Group.is_same_as(self, other: Group) -> Bool {
  claim result == are_alike(self, other)
  claim if result {
    every package: Package { is_in(package, self) == is_in(package, other) }
  }

  @conditions.all(condition => other.conditions.has(condition))
    and other.conditions.all(condition => @conditions.has(condition))
    and @files.all(file => other.files.has(file))
    and other.files.all(file => @files.has(file))
}

// How it's written in an address, as in "no-gzip".
pub fn Condition.slug(self) -> Text {
  if @is_present { "{@facet.name}" } else { "no-{@facet.name}" }
}

pub fn file_slug(file: File) -> Text { "file-{file.name}" }

pub fn Group.slug(self) -> Text {
  (@conditions.map(condition => condition.slug()) + @files.map(file_slug)).join(".")
}

// Anyone can edit an address, so a word that names no facet or file is skipped.
pub fn Group.from_slug(slug: Str) -> Group {
  var group = Group {}
  for word in slug.split('.') {
    if File.all.first_where(it => file_slug(it) == word) is some(file) {
      group = group.with_file(file)
      continue
    }

    excluded = word.strip_prefix("no-")
    facet = Facet.from_name(excluded else word) else continue
    group.add(Condition { facet, is_present: excluded is none })
  }

  group
}
