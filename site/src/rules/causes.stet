// The volunteer's suspected causes, and the groups that she has set aside under each.
import json { Json }
import unicode
import ./groups { Group, are_alike, is_in }
import ./packages { Package }

// A cause keeps its `color` when others are removed, so that it can be recognized on the map.
pub data Cause { name: Text, color: Size, groups: List<Group> }
pub Cause is Json

pub data Notebook { causes: List<Cause> = [] }
pub Notebook is Json

// The claims use these, and not the methods below, so a slip in a method can't change them.
pub spec fn is_under(package: Package, cause: Cause) -> Bool {
  any group in cause.groups { is_in(package, group) }
}

pub spec fn is_set_aside(package: Package, notebook: Notebook) -> Bool {
  any cause in notebook.causes { is_under(package, cause) }
}

pub spec fn causes_over(package: Package, notebook: Notebook) -> Int {
  notebook.causes.count(cause => is_under(package, cause))
}

pub fn Cause.covers(self, package: Package) -> Bool {
  claim result == is_under(package, self)

  @groups.any(group => group.has(package))
}

pub fn Notebook.covers(self, package: Package) -> Bool {
  claim result == is_set_aside(package, self)

  @causes.any(cause => cause.covers(package))
}

pub fn Notebook.cause_count(self, package: Package) -> Size {
  claim result == causes_over(package, self)

  @causes.count(cause => cause.covers(package))
}

spec fn is_named(cause: Cause, name: Str) -> Bool {
  unicode.name_key(cause.name) == unicode.name_key(name)
}

// A cause is found by its name, so a change could land on the wrong one if two shared a name.
spec fn has_distinct_names(notebook: Notebook) -> Bool {
  notebook.causes.all_distinct(cause => unicode.name_key(cause.name))
}

// Names that differ only in their case, or in the space around them, are the same.
pub fn Notebook.position_of(self, name: Str) -> Size? {
  claim result == @causes.find_where(cause => is_named(cause, name))

  wanted = unicode.name_key(name)
  @causes.find_where(cause => unicode.name_key(cause.name) == wanted)
}

// A proof's text has no limit, but no cause could have a name that's too long to hold.
spec fn is_in_use(name: Str, notebook: Notebook) -> Bool {
  name.size <= Size.max_items() and any cause in notebook.causes { is_named(cause, name) }
}

// Returns the name, followed if need be by the lowest number from 2 up that makes it new.
pub fn Notebook.unused_name(self, name: Str) -> Text {
  claim not is_in_use(result, self)
  claim if is_in_use(name, self) {
    any number: Int {
      number >= 2
        and result == "{name} {number}"
        and every lower in 2..number { is_in_use("{name} {lower}", self) }
    }
  } else {
    result == name
  }

  if @position_of(name) is none { return name }
  var number = 2
  while @position_of("{name} {number}") is not none { number += 1 }
  "{name} {number}"
}

// Saved text may have been edited by hand, so causes that share a name are read as one.
pub fn Notebook.from_saved(text: Str) -> Notebook? {
  claim if json.try_decode<Notebook>(text) is some(saved) {
    result is some(notebook) and has_distinct_names(notebook) and every package: Package {
      is_set_aside(package, notebook) == is_set_aside(package, saved)
    }
  } else {
    result is none
  }

  // One that the page saved is read as it was.
  claim if json.try_decode<Notebook>(text) is some(saved) and has_distinct_names(saved) {
    result == saved
  }

  saved = try json.try_decode<Notebook>(text)
  var notebook = Notebook {}
  for done, cause in saved.causes {
    invariant if has_distinct_names(saved) { notebook.causes == saved.causes[..done] }

    notebook.merge(cause)
  }

  notebook
}

fn Notebook.merge(edit self, cause: Cause) {
  if @position_of(cause.name) is some(at) {
    @causes[at].groups.extend(cause.groups)
  } else {
    @causes.push(cause)
  }
}

fn Notebook.unused_color(self) -> Size {
  claim every cause in @causes { cause.color != result }

  for color in 0..@causes.size {
    if @causes.all(cause => cause.color != color) { return color }
  }

  // Every smaller color is taken, which leaves no cause to have this one.
  spec colors = @causes.map(cause => Int(cause.color))
  prove not colors.has(@causes.size) by {
    if colors.has(@causes.size) {
      pigeonhole(range_list(0, @causes.size + 1), it => it, colors)
    }
  }

  @causes.size
}

// Adds the group to the cause that has this name, or else to a new one.
pub fn Notebook.set_aside(edit self, group: Group, name: Str) {
  claim every package: Package {
    is_set_aside(package, self) == (is_set_aside(package, old self) or is_in(package, group))
  }

  // The group goes under the cause that was named, once, and no other cause changes.
  spec before = old @causes
  claim if old @position_of(name) is some(named) {
    earlier = before[named].groups
    if any other in earlier { are_alike(other, group) } {
      @causes == before
    } else {
      @causes == before.with_item_at(named, Cause { ..before[named], groups: earlier + [group] })
    }
  } else {
    @causes.last() is some(added)
      and @causes == before + [added]
      and added.name == unicode.trim(name)
      and added.groups == [group]
      and every other in before { other.color != added.color }
  }

  claim if has_distinct_names(old self) { has_distinct_names(self) }

  if @position_of(name) is some(at) {
    edit groups = @causes[at].groups
    if not groups.any(other => other.is_same_as(group)) { groups.push(group) }
  } else {
    @causes.push(Cause { name: unicode.trim(name), color: @unused_color(), groups: [group] })
  }
}

// A claim can't call a method that edits, so it calls this.
pub fn after_setting_aside(notebook: Notebook, group: Group, name: Str) -> Notebook {
  var after = notebook
  after.set_aside(group, name)
  after
}

// A cause goes when its last group does.
pub fn Notebook.put_back(edit self, group: Group, name: Str) {
  spec before = old @causes
  claim if old @position_of(name) is some(named) {
    kept = before[named].groups.filter(other => not are_alike(other, group))
    if kept.is_empty() {
      @causes == before.without(named)
    } else {
      @causes == before.with_item_at(named, Cause { ..before[named], groups: kept })
    }
  } else {
    @causes == before
  }

  // Nothing comes back into the list unless it's in this group, and nothing leaves the list.
  claim every package: Package {
    if is_in(package, group) {
      causes_over(package, old self) - 1
        <= causes_over(package, self)
        <= causes_over(package, old self)
    } else {
      is_set_aside(package, self) == is_set_aside(package, old self)
    }
  }

  claim if has_distinct_names(old self) { has_distinct_names(self) }

  at = @position_of(name) else return
  @causes[at].groups.retain(other => not other.is_same_as(group))
  if @causes[at].groups.is_empty() { _ = @causes.remove(at) }
}

// A cause is found by its name, so two can't share one.
pub fn Notebook.is_name_taken(self, new_name: Str, except: Str) -> Bool {
  holder = @position_of(new_name)
  holder is not none and holder != @position_of(except)
}

// No cause has the old name, or another has the new one.
pub data RenameRefused {}

pub fn Notebook.rename(edit self, name: Str, new_name: Str) {
  claim every package: Package {
    is_set_aside(package, self) == is_set_aside(package, old self)
  }

  // Only that cause's name changes, and only if no other cause answers to the new one.
  spec before = old @causes
  claim if old @position_of(name) is some(named)
      and (old @position_of(new_name) else named) == named {
    succeeds
      and @causes
        == before.with_item_at(named, Cause { ..before[named], name: unicode.trim(new_name) })
  } else {
    fails and @causes == before
  }

  claim if has_distinct_names(old self) { has_distinct_names(self) }

  at = @position_of(name) else fail RenameRefused {}
  if @is_name_taken(new_name, name) { fail RenameRefused {} }
  @causes[at].name = unicode.trim(new_name)
}
