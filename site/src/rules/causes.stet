// The volunteer's suspected causes, the groups that she has set aside under each, and the failures
// that she has taken out again.
import json { Json }
import unicode
import ./groups { Group, are_alike, is_in }
import ./packages { Package }

// A cause keeps its `color` when others are removed, so that it can be recognized on the map.
// `taken_out` has the names of failures that aren't under it, whichever of its groups they're in.
pub data Cause { name: Text, color: Size, groups: List<Group>, taken_out: List<Text> = [] }
pub Cause is Json

pub data Notebook { causes: List<Cause> = [] }
pub Notebook is Json

// The claims use these, and not the methods below, so a slip in a method can't change them.
pub spec fn is_taken_out(package: Package, cause: Cause) -> Bool {
  package.outcome == :failing and any name in cause.taken_out { name == package.name }
}

pub spec fn is_under(package: Package, cause: Cause) -> Bool {
  not is_taken_out(package, cause) and any group in cause.groups { is_in(package, group) }
}

pub spec fn is_set_aside(package: Package, notebook: Notebook) -> Bool {
  any cause in notebook.causes { is_under(package, cause) }
}

pub spec fn causes_over(package: Package, notebook: Notebook) -> Int {
  notebook.causes.count(cause => is_under(package, cause))
}

pub fn Cause.leaves_out(self, package: Package) -> Bool {
  claim result == is_taken_out(package, self)

  package.is_failing() and @taken_out.has(package.name)
}

pub fn Cause.covers(self, package: Package) -> Bool {
  claim result == is_under(package, self)

  @groups.any(group => group.has(package)) and not @leaves_out(package)
}

pub fn Notebook.covers(self, package: Package) -> Bool {
  claim result == is_set_aside(package, self)

  @causes.any(cause => cause.covers(package))
}

pub fn Notebook.cause_count(self, package: Package) -> Size {
  claim result == causes_over(package, self)

  @causes.count(cause => cause.covers(package))
}

spec fn is_named(cause: Cause, name: Str) -> Bool {
  unicode.name_key(cause.name) == unicode.name_key(name)
}

// A cause is found by its name, so a change could land on the wrong one if two shared a name.
spec fn has_distinct_names(notebook: Notebook) -> Bool {
  notebook.causes.all_distinct(cause => unicode.name_key(cause.name))
}

// Names that differ only in their case, or in the space around them, are the same.
pub fn Notebook.position_of(self, name: Str) -> Size? {
  claim result == @causes.find_where(cause => is_named(cause, name))

  wanted = unicode.name_key(name)
  @causes.find_where(cause => unicode.name_key(cause.name) == wanted)
}

// Whether the package would stay out if one of its groups were set aside under this name.
pub spec fn is_kept_out(package: Package, notebook: Notebook, name: Str) -> Bool {
  notebook.position_of(name) is some(named) and is_taken_out(package, notebook.causes[named])
}

pub fn Notebook.cause_named(self, name: Str) -> Cause? {
  claim every package: Package {
    (result is some(cause) and is_taken_out(package, cause)) == is_kept_out(package, self, name)
  }

  @causes[try @position_of(name)]
}

// A proof's text has no limit, but no cause could have a name that's too long to hold.
spec fn is_in_use(name: Str, notebook: Notebook) -> Bool {
  name.size <= Size.max_items() and any cause in notebook.causes { is_named(cause, name) }
}

// Returns the name, followed if need be by the lowest number from 2 up that makes it new.
pub fn Notebook.unused_name(self, name: Str) -> Text {
  claim not is_in_use(result, self)
  claim if is_in_use(name, self) {
    any number: Int {
      number >= 2
        and result == "{name} {number}"
        and every lower in 2..number { is_in_use("{name} {lower}", self) }
    }
  } else {
    result == name
  }

  if @position_of(name) is none { return name }
  var number = 2
  while @position_of("{name} {number}") is not none { number += 1 }
  "{name} {number}"
}

// Saved text may have been edited by hand, so causes that share a name are read as one.
pub fn Notebook.from_saved(text: Str) -> Notebook? {
  claim if json.try_decode<Notebook>(text) is some(saved) {
    result is some(notebook) and has_distinct_names(notebook) and every package: Package {
      is_set_aside(package, notebook) == is_set_aside(package, saved)
    }
  } else {
    result is none
  }

  // One that the page saved is read as it was.
  claim if json.try_decode<Notebook>(text) is some(saved) and has_distinct_names(saved) {
    result == saved
  }

  saved = try json.try_decode<Notebook>(text)
  var notebook = Notebook {}
  for done, cause in saved.causes {
    invariant if has_distinct_names(saved) { notebook.causes == saved.causes[..done] }

    notebook.merge(cause)
  }

  notebook
}

// Joining two that have taken out different packages would change what's set aside, so the second
// of those is numbered instead.
fn Notebook.merge(edit self, cause: Cause) {
  if @position_of(cause.name) is some(at) and @causes[at].taken_out == cause.taken_out {
    @causes[at].groups.extend(cause.groups)
  } else {
    @causes.push(Cause { ..cause, name: @unused_name(cause.name) })
  }
}

fn Notebook.unused_color(self) -> Size {
  claim every cause in @causes { cause.color != result }

  for color in 0..@causes.size {
    if @causes.all(cause => cause.color != color) { return color }
  }

  // Every smaller color is taken, which leaves no cause to have this one.
  spec colors = @causes.map(cause => Int(cause.color))
  prove not colors.has(@causes.size) by {
    if colors.has(@causes.size) {
      pigeonhole(range_list(0, @causes.size + 1), it => it, colors)
    }
  }

  @causes.size
}

// Adds the group to the cause that has this name, or else to a new one.
pub fn Notebook.set_aside(edit self, group: Group, name: Str) {
  claim every package: Package {
    is_added = is_in(package, group) and not is_kept_out(package, old self, name)
    is_set_aside(package, self) == (is_set_aside(package, old self) or is_added)
  }

  // The group goes under the cause that was named, once, and no other cause changes.
  spec before = old @causes
  claim if old @position_of(name) is some(named) {
    earlier = before[named].groups
    if any other in earlier { are_alike(other, group) } {
      @causes == before
    } else {
      @causes == before.with_item_at(named, Cause { ..before[named], groups: earlier + [group] })
    }
  } else {
    @causes.last() is some(added)
      and @causes == before + [added]
      and added.name == unicode.trim(name)
      and added.groups == [group]
      and added.taken_out.is_empty()
      and every other in before { other.color != added.color }
  }

  claim if has_distinct_names(old self) { has_distinct_names(self) }

  if @position_of(name) is some(at) {
    edit groups = @causes[at].groups
    if not groups.any(other => other.is_same_as(group)) { groups.push(group) }
  } else {
    @causes.push(Cause { name: unicode.trim(name), color: @unused_color(), groups: [group] })
  }
}

// A claim can't call a method that edits, so it calls this.
pub fn after_setting_aside(notebook: Notebook, group: Group, name: Str) -> Notebook {
  var after = notebook
  after.set_aside(group, name)
  after
}

spec fn is_in_a_group(name: Str, groups: [Group], archive: [Package]) -> Bool {
  any package in archive {
    package.name == name and any group in groups { is_in(package, group) }
  }
}

fn Cause.has_a_group_for(self, name: Str, archive: [Package]) -> Bool {
  claim result == is_in_a_group(name, @groups, archive)

  archive.any(package => package.name == name and @groups.any(group => group.has(package)))
}

// A cause goes when its last group does, and a taking out when the package's last group does.
pub fn Notebook.put_back(edit self, group: Group, name: Str, archive: [Package]) {
  spec before = old @causes
  claim if old @position_of(name) is some(named) {
    kept = before[named].groups.filter(other => not are_alike(other, group))
    if kept.is_empty() {
      @causes == before.without(named)
    } else {
      taken_out = before[named].taken_out.filter(it => is_in_a_group(it, kept, archive))
      @causes == before.with_item_at(named, Cause { ..before[named], groups: kept, taken_out })
    }
  } else {
    @causes == before
  }

  // Nothing comes back into the list unless it's in this group, and nothing leaves the list. A
  // taking out is only remembered for a package that's in the archive.
  claim every package: Package {
    if archive.has(package) or not is_kept_out(package, old self, name) {
      if is_in(package, group) {
        causes_over(package, old self) - 1
          <= causes_over(package, self)
          <= causes_over(package, old self)
      } else {
        is_set_aside(package, self) == is_set_aside(package, old self)
      }
    }
  }

  claim if has_distinct_names(old self) { has_distinct_names(self) }

  at = @position_of(name) else return
  edit cause = @causes[at]
  cause.groups.retain(other => not other.is_same_as(group))
  cause.taken_out = cause.taken_out.filter(it => cause.has_a_group_for(it, archive))
  if cause.groups.is_empty() { _ = @causes.remove(at) }
}

// A cause is found by its name, so two can't share one.
pub fn Notebook.is_name_taken(self, new_name: Str, except: Str) -> Bool {
  holder = @position_of(new_name)
  holder is not none and holder != @position_of(except)
}

// A cause has no id, and another may be given its name. So it's also told by its color and groups.
spec fn looks_like(cause: Cause, seen: Cause) -> Bool {
  cause.color == seen.color and any group in cause.groups {
    any other in seen.groups { are_alike(group, other) }
  }
}

fn Cause.resembles(self, seen: Cause) -> Bool {
  claim result == looks_like(self, seen)

  @color == seen.color and @groups.any(group => seen.groups.any(other => group.is_same_as(other)))
}

// No cause has changed, unless it could be the one that she was shown.
spec fn spares_other_causes(seen: Cause, before: [Cause], after: [Cause]) -> Bool {
  after.size == before.size and every at in 0..before.size {
    after[at] == before[at] or (is_named(before[at], seen.name) and looks_like(before[at], seen))
  }
}

// Finds a cause that she was shown, even if the case of its name has changed.
pub fn Notebook.find_again(self, seen: Cause) -> Size? {
  at = try @position_of(seen.name)
  if @causes[at].resembles(seen) { at } else { none }
}

// Whether putting the group back would remove only work that she was shown.
pub fn Notebook.can_put_back(self, group: Group, seen: Cause, archive: [Package]) -> Bool {
  at = @find_again(seen) else return false
  cause = @causes[at]
  rest = Cause { ..cause, groups: cause.groups.filter(other => not other.is_same_as(group)) }
  cause.taken_out.all(name => seen.taken_out.has(name) or rest.has_a_group_for(name, archive))
}

// A claim can't call a method that edits, so it calls this.
fn after_putting_back(notebook: Notebook, group: Group, name: Str, archive: [Package]) -> Notebook {
  var after = notebook
  after.put_back(group, name, archive)
  after
}

pub proof fn putting_back_keeps_unseen_takings_out(
  notebook: Notebook,
  group: Group,
  seen: Cause,
  archive: [Package],
) {
  claim if notebook.can_put_back(group, seen, archive) {
    after = after_putting_back(notebook, group, seen.name, archive)
    notebook.position_of(seen.name) is some(at)
      and looks_like(notebook.causes[at], seen)
      and every name in notebook.causes[at].taken_out {
        seen.taken_out.has(name)
          or (after.causes.size == notebook.causes.size and after.causes[at].taken_out.has(name))
      }
  }
}

// The cause has gone or been renamed, or another has the new name.
pub data RenameRefused {}

pub fn Notebook.rename(edit self, seen: Cause, new_name: Str) {
  claim every package: Package {
    is_set_aside(package, self) == is_set_aside(package, old self)
  }

  // Only that cause's name changes, and only if no other cause answers to the new one.
  spec before = old @causes
  claim if old @position_of(seen.name) is some(named)
      and looks_like(before[named], seen)
      and (old @position_of(new_name) else named) == named {
    succeeds
      and @causes
        == before.with_item_at(named, Cause { ..before[named], name: unicode.trim(new_name) })
  } else {
    fails and @causes == before
  }

  claim spares_other_causes(seen, before, @causes)
  claim if has_distinct_names(old self) { has_distinct_names(self) }

  at = @find_again(seen) else fail RenameRefused {}
  if @is_name_taken(new_name, seen.name) { fail RenameRefused {} }
  @causes[at].name = unicode.trim(new_name)
}

// The cause has gone or been renamed, or there's nothing to take out of it or to return.
pub data NothingToChange {}

spec fn is_still(cause: Cause, seen: Cause) -> Bool {
  cause.name == seen.name and looks_like(cause, seen)
}

// Finds a cause that she was shown, unless its name has changed at all.
fn Notebook.position_of_seen(self, seen: Cause) -> Size? {
  claim result == @causes.find_where(cause => is_still(cause, seen))

  @causes.find_where(cause => cause.name == seen.name and cause.resembles(seen))
}

// Each cause has the same packages under it as before, apart from this one.
spec fn spares_the_others(package: Package, before: [Cause], after: [Cause]) -> Bool {
  after.size == before.size and every at in 0..before.size {
    every other: Package {
      other.name == package.name or is_under(other, after[at]) == is_under(other, before[at])
    }
  }
}

pub fn Notebook.take_out(edit self, package: Package, seen: Cause) {
  spec before = old @causes
  claim if old @position_of_seen(seen) is some(at)
      and package.outcome == :failing
      and is_under(package, before[at]) {
    taken_out = before[at].taken_out + [package.name]
    succeeds
      and @causes == before.with_item_at(at, Cause { ..before[at], taken_out })
      and not is_under(package, @causes[at])
  } else {
    fails and @causes == before
  }

  claim spares_the_others(package, before, @causes)
  claim spares_other_causes(seen, before, @causes)
  claim if has_distinct_names(old self) { has_distinct_names(self) }

  at = @position_of_seen(seen) else fail NothingToChange {}
  if not package.is_failing() or not @causes[at].covers(package) { fail NothingToChange {} }
  @causes[at].taken_out.push(package.name)
}

pub fn Notebook.return_package(edit self, package: Package, seen: Cause) {
  spec before = old @causes
  claim if old @position_of_seen(seen) is some(at) and is_taken_out(package, before[at]) {
    taken_out = before[at].taken_out.filter(name => name != package.name)
    succeeds
      and @causes == before.with_item_at(at, Cause { ..before[at], taken_out })
      and not is_taken_out(package, @causes[at])
  } else {
    fails and @causes == before
  }

  claim spares_the_others(package, before, @causes)
  claim spares_other_causes(seen, before, @causes)
  claim if has_distinct_names(old self) { has_distinct_names(self) }

  at = @position_of_seen(seen) else fail NothingToChange {}
  if not @causes[at].leaves_out(package) { fail NothingToChange {} }
  @causes[at].taken_out.retain(name => name != package.name)
}

// A claim can't call a method that edits, so it calls these.
fn after_taking_out(notebook: Notebook, package: Package, seen: Cause) -> Notebook? {
  var after = notebook
  after.take_out(package, seen) catch NothingToChange(_) { return none }
  after
}

fn after_returning(notebook: Notebook, package: Package, seen: Cause) -> Notebook? {
  var after = notebook
  after.return_package(package, seen) catch NothingToChange(_) { return none }
  after
}

pub proof fn returning_reverses_taking_out(notebook: Notebook, package: Package, seen: Cause) {
  claim if after_taking_out(notebook, package, seen) is some(after) {
    after_returning(after, package, seen) == notebook
  }
}
