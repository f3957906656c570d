// A group describes packages by the facets that they have or lack. The list is narrowed to a group,
// and a group is what's set aside.
import json { Json }
import ./facets { Facet }
import ./packages { Package }

pub data Condition { facet: Facet, is_present: Bool = true }
pub Condition is Json

// With no conditions, a group has every package.
pub data Group { conditions: List<Condition> = [] }
pub Group is Json

// What the claims mean by being in a group. It shares no code with `Group.has`, so a slip there
// can't change them.
pub spec fn is_in(package: Package, group: Group) -> Bool {
  every condition in group.conditions {
    if condition.is_present {
      package.facets.has(condition.facet)
    } else {
      not package.facets.has(condition.facet)
    }
  }
}

pub spec fn are_alike(first: Group, second: Group) -> Bool {
  every condition: Condition {
    first.conditions.has(condition) == second.conditions.has(condition)
  }
}

pub fn Condition.label(self) -> Text {
  if @is_present { "{@facet.label}" } else { "no {@facet.label}" }
}

pub fn Group.having(facets: [Facet]) -> Group {
  claim every package: Package {
    is_in(package, result) == every facet in facets { package.facets.has(facet) }
  }

  Group { conditions: facets.map(facet => Condition { facet }) }
}

pub fn Group.is_everything(self) -> Bool { @conditions.is_empty() }

pub fn Group.label(self) -> Text {
  if @is_everything() { return "every package" }
  @conditions.map(condition => condition.label()).join(" + ")
}

pub fn Group.has(self, package: Package) -> Bool {
  claim result == is_in(package, self)

  @conditions.all(condition => package.facets.has(condition.facet) == condition.is_present)
}

pub fn Group.members(self, packages: [Package]) -> List<Package> {
  claim result == packages.filter(package => is_in(package, self))

  packages.filter(package => @has(package))
}

// A new condition replaces any on the same facet, so that a group can't contradict itself.
pub fn Group.add(edit self, condition: Condition) {
  claim every other: Condition {
    @conditions.has(other)
      == (other == condition or (other.facet != condition.facet and old @conditions.has(other)))
  }

  @conditions.retain(other => other.facet != condition.facet)
  @conditions.push(condition)
}

pub fn Group.narrowed_by(self, conditions: [Condition]) -> Group {
  // If some package meets the old conditions and the new, then none of them is lost.
  claim every witness: Package {
    if is_in(witness, self) and is_in(witness, Group { conditions }) {
      every package: Package {
        is_in(package, result) == (is_in(package, self) and is_in(package, Group { conditions }))
      }
    }
  }

  var narrowed = self
  for condition in conditions { narrowed.add(condition) }
  narrowed
}

// The order in which the conditions were chosen doesn't matter.
pub fn Group.is_same_as(self, other: Group) -> Bool {
  claim result == are_alike(self, other)
  claim if result {
    every package: Package { is_in(package, self) == is_in(package, other) }
  }

  @conditions.all(condition => other.conditions.has(condition))
    and other.conditions.all(condition => @conditions.has(condition))
}

// How it's written in an address, as in "no-gzip".
pub fn Condition.slug(self) -> Text {
  if @is_present { "{@facet.name}" } else { "no-{@facet.name}" }
}

pub fn Group.slug(self) -> Text { @conditions.map(condition => condition.slug()).join(".") }

// Anyone can edit an address, so a word that names no facet is skipped.
pub fn Group.from_slug(slug: Str) -> Group {
  var group = Group {}
  for word in slug.split('.') {
    excluded = word.strip_prefix("no-")
    facet = Facet.from_name(excluded else word) else continue
    group.add(Condition { facet, is_present: excluded is none })
  }

  group
}
