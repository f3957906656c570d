// Renaming a cause.
part of causes

// It's refused if the cause isn't the one that she was shown, or if another has the new name.
pub fn Notebook.rename(edit self, seen: Cause, new_name: Str) {
  claim every package: Package {
    is_set_aside(package, self) == is_set_aside(package, old self)
  }

  // Only that cause's name changes, and only if no other cause answers to the new one.
  spec before = old @causes
  claim if old @position_of(seen.name) is some(named)
      and looks_like(before[named], seen)
      and (old @position_of(new_name) else named) == named {
    succeeds
      and @causes
        == before.with_item_at(named, Cause { ..before[named], name: unicode.trim(new_name) })
  } else {
    fails and @causes == before
  }

  claim changes_only_the_seen_cause(seen, before, @causes)
  claim if has_distinct_names(old self) { has_distinct_names(self) }

  at = @find_seen_ignoring_case(seen) else fail Refused {}
  if @is_name_taken(new_name, seen.name) { fail Refused {} }
  @causes[at].name = unicode.trim(new_name)
}
