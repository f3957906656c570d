// Putting one of a cause's groups back in the list.
part of causes

spec fn is_in_a_group(name: Str, groups: [Group], archive: [Package]) -> Bool {
  any package in archive {
    package.name == name and any group in groups { is_in(package, group) }
  }
}

fn Cause.has_a_group_for(self, name: Str, archive: [Package]) -> Bool {
  claim result == is_in_a_group(name, @groups, archive)

  archive.any(package => package.name == name and @groups.any(group => group.has(package)))
}

// A cause goes when its last group does, and a taking out when the package's last group does.
pub fn Notebook.put_back(edit self, group: Group, name: Str, archive: [Package]) {
  spec before = old @causes
  claim if old @position_of(name) is some(named) {
    kept = before[named].groups.filter(other => not are_alike(other, group))
    if kept.is_empty() {
      @causes == before.without(named)
    } else {
      taken_out = before[named].taken_out.filter(it => is_in_a_group(it, kept, archive))
      @causes == before.with_item_at(named, Cause { ..before[named], groups: kept, taken_out })
    }
  } else {
    @causes == before
  }

  // Nothing comes back into the list unless it's in this group, and nothing leaves the list. A
  // taking out is only remembered for a package that's in the archive.
  claim every package: Package {
    if archive.has(package) or not is_kept_out(package, old self, name) {
      if is_in(package, group) {
        causes_over(package, old self) - 1
          <= causes_over(package, self)
          <= causes_over(package, old self)
      } else {
        is_set_aside(package, self) == is_set_aside(package, old self)
      }
    }
  }

  claim if has_distinct_names(old self) { has_distinct_names(self) }

  at = @position_of(name) else return
  edit cause = @causes[at]
  cause.groups.retain(other => not other.is_same_as(group))
  cause.taken_out = cause.taken_out.filter(it => cause.has_a_group_for(it, archive))
  if cause.groups.is_empty() { _ = @causes.remove(at) }
}

// Whether putting the group back would remove only work that she was shown.
pub fn Notebook.can_put_back(self, group: Group, seen: Cause, archive: [Package]) -> Bool {
  at = @find_seen_ignoring_case(seen) else return false
  cause = @causes[at]
  rest = Cause { ..cause, groups: cause.groups.filter(other => not other.is_same_as(group)) }
  cause.taken_out.all(name => seen.taken_out.has(name) or rest.has_a_group_for(name, archive))
}

// A claim can't call a method that edits, so it calls this.
fn after_putting_back(notebook: Notebook, group: Group, name: Str, archive: [Package]) -> Notebook {
  var after = notebook
  after.put_back(group, name, archive)
  after
}

pub proof fn putting_back_keeps_unseen_takings_out(
  notebook: Notebook,
  group: Group,
  seen: Cause,
  archive: [Package],
) {
  claim if notebook.can_put_back(group, seen, archive) {
    after = after_putting_back(notebook, group, seen.name, archive)
    notebook.position_of(seen.name) is some(at)
      and looks_like(notebook.causes[at], seen)
      and every name in notebook.causes[at].taken_out {
        seen.taken_out.has(name)
          or (after.causes.size == notebook.causes.size and after.causes[at].taken_out.has(name))
      }
  }
}
