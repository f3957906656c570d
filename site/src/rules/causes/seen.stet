// Recognizing the cause that she was shown, which another tab may have changed since.
part of causes

// A cause has no id, and another may be given its name. So it's also told by its color and groups.
spec fn looks_like(cause: Cause, seen: Cause) -> Bool {
  cause.color == seen.color and any group in cause.groups {
    any other in seen.groups { are_alike(group, other) }
  }
}

fn Cause.resembles(self, seen: Cause) -> Bool {
  claim result == looks_like(self, seen)

  @color == seen.color and @groups.any(group => seen.groups.any(other => group.is_same_as(other)))
}

// Renaming and putting back still go ahead if the case of its name has changed.
pub fn Notebook.find_seen_ignoring_case(self, seen: Cause) -> Size? {
  at = try @position_of(seen.name)
  if @causes[at].resembles(seen) { at } else { none }
}

spec fn is_still(cause: Cause, seen: Cause) -> Bool {
  cause.name == seen.name and looks_like(cause, seen)
}

// Taking out and returning are too late if its name has changed at all.
fn Notebook.find_seen_exactly(self, seen: Cause) -> Size? {
  claim result == @causes.find_where(cause => is_still(cause, seen))

  @causes.find_where(cause => cause.name == seen.name and cause.resembles(seen))
}

// No cause has changed, unless it could be the one that she was shown.
spec fn changes_only_the_seen_cause(seen: Cause, before: [Cause], after: [Cause]) -> Bool {
  after.size == before.size and every at in 0..before.size {
    after[at] == before[at] or (is_named(before[at], seen.name) and looks_like(before[at], seen))
  }
}
