// Putting back one of a cause's groups, or everything.
part of causes

spec fn is_in_a_group(name: Str, groups: [Group], archive: [Package]) -> Bool {
  any package in archive {
    package.name == name and any group in groups { is_in(package, group) }
  }
}

fn Cause.has_a_group_for(self, name: Str, archive: [Package]) -> Bool {
  claim result == is_in_a_group(name, @groups, archive)

  archive.any(package => package.name == name and @groups.any(group => group.has(package)))
}

fn Cause.without_group(self, group: Group, archive: [Package]) -> Cause {
  claim result.name == @name and result.color == @color
  claim result.groups == @groups.filter(other => not are_alike(other, group))
  claim result.taken_out == @taken_out.filter(it => is_in_a_group(it, result.groups, archive))

  // No package comes under it, and only those in the group leave it.
  claim every package: Package {
    if archive.has(package) or not is_taken_out(package, self) {
      if is_in(package, group) {
        is_under(package, self) or not is_under(package, result)
      } else {
        is_under(package, result) == is_under(package, self)
      }
    }
  }

  var rest = self
  rest.groups.retain(other => not other.is_same_as(group))
  rest.taken_out = @taken_out.filter(it => rest.has_a_group_for(it, archive))
  rest
}

// A cause goes when its last group does, and a taking out when the package's last group does. It's
// refused if the cause isn't the one that she was shown, or if it would forget a taking out that
// she wasn't shown.
pub fn Notebook.put_back(edit self, group: Group, seen: Cause, archive: [Package]) {
  spec before = old @causes
  claim if old @position_of(seen.name) is some(named) and looks_like(before[named], seen) {
    cause = before[named]
    kept = cause.groups.filter(other => not are_alike(other, group))
    taken_out = cause.taken_out.filter(it => is_in_a_group(it, kept, archive))
    if any name in cause.taken_out { not seen.taken_out.has(name) and not taken_out.has(name) } {
      fails and @causes == before
    } else if kept.is_empty() {
      succeeds and @causes == before.without(named)
    } else {
      succeeds and @causes == before.with_item_at(named, Cause { ..cause, groups: kept, taken_out })
    }
  } else {
    fails and @causes == before
  }

  // It removes only work that she was shown.
  claim if succeeds {
    old @position_of(seen.name) is some(named)
      and looks_like(before[named], seen)
      and every name in before[named].taken_out {
        seen.taken_out.has(name)
          or (@causes.size == before.size and @causes[named].taken_out.has(name))
      }
  }

  // Nothing comes back into the list unless it's in this group, and nothing leaves the list. A
  // taking out is only remembered for a package that's in the archive.
  claim every package: Package {
    if archive.has(package) or not is_kept_out(package, old self, seen.name) {
      if is_in(package, group) {
        causes_over(package, old self) - 1
          <= causes_over(package, self)
          <= causes_over(package, old self)
      } else {
        is_set_aside(package, self) == is_set_aside(package, old self)
      }
    }
  }

  claim if has_distinct_names(old self) { has_distinct_names(self) }

  at = @find_seen_ignoring_case(seen) else fail Refused {}
  rest = @causes[at].without_group(group, archive)
  if not @causes[at].taken_out.all(name => seen.taken_out.has(name) or rest.taken_out.has(name)) {
    fail Refused {}
  }

  if rest.groups.is_empty() { _ = @causes.remove(at) } else { @causes[at] = rest }
}

// It's refused if the causes differ in any way from those that she was shown.
pub fn Notebook.put_everything_back(edit self, seen: Notebook) {
  claim if old self == seen { succeeds and @causes.is_empty() } else { fails and self == old self }

  if self != seen { fail Refused {} }
  @causes.clear()
}
