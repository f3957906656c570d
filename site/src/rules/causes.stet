// The volunteer's suspected causes, and the groups that she has set aside under each.
import json { Json }
import unicode
import ./groups { Group, is_in }
import ./packages { Package }

// A cause keeps its `color` when others are removed, so that it can be recognized on the map.
pub data Cause { name: Text, color: Size, groups: List<Group> }
pub Cause is Json

pub data Notebook { causes: List<Cause> = [] }
pub Notebook is Json

// The claims use these, and not the methods below, so a slip in a method can't change them.
pub spec fn is_under(package: Package, cause: Cause) -> Bool {
  any group in cause.groups { is_in(package, group) }
}

pub spec fn is_set_aside(package: Package, notebook: Notebook) -> Bool {
  any cause in notebook.causes { is_under(package, cause) }
}

pub spec fn causes_over(package: Package, notebook: Notebook) -> Int {
  notebook.causes.count(cause => is_under(package, cause))
}

pub fn Cause.covers(self, package: Package) -> Bool {
  claim result == is_under(package, self)

  @groups.any(group => group.has(package))
}

pub fn Notebook.covers(self, package: Package) -> Bool {
  claim result == is_set_aside(package, self)

  @causes.any(cause => cause.covers(package))
}

pub fn Notebook.cause_count(self, package: Package) -> Size {
  claim result == causes_over(package, self)

  @causes.count(cause => cause.covers(package))
}

// Names that differ only in their case or spacing are the same.
pub fn Notebook.position_of(self, name: Str) -> Size? {
  wanted = unicode.name_key(name)
  @causes.find_where(cause => unicode.name_key(cause.name) == wanted)
}

fn Notebook.unused_color(self) -> Size {
  for color in 0..@causes.size {
    if @causes.all(cause => cause.color != color) { return color }
  }

  @causes.size
}

// Adds the group to the cause that has this name, or else to a new one.
pub fn Notebook.set_aside(edit self, group: Group, name: Str) {
  claim every package: Package {
    is_set_aside(package, self) == (is_set_aside(package, old self) or is_in(package, group))
  }

  if @position_of(name) is some(at) {
    edit groups = @causes[at].groups
    if not groups.any(other => other.is_same_as(group)) { groups.push(group) }
  } else {
    @causes.push(Cause { name: unicode.trim(name), color: @unused_color(), groups: [group] })
  }
}

// A cause goes when its last group does.
pub fn Notebook.put_back(edit self, group: Group, name: Str) {
  at = @position_of(name) else return
  @causes[at].groups.retain(other => not other.is_same_as(group))
  if @causes[at].groups.is_empty() { _ = @causes.remove(at) }
}

// A cause is found by its name, so two can't share one.
pub fn Notebook.is_name_taken(self, new_name: Str, except: Str) -> Bool {
  holder = @position_of(new_name)
  holder is not none and holder != @position_of(except)
}

pub fn Notebook.rename(edit self, name: Str, new_name: Str) {
  claim every package: Package {
    is_set_aside(package, self) == is_set_aside(package, old self)
  }

  at = @position_of(name) else return
  if not @is_name_taken(new_name, name) { @causes[at].name = unicode.trim(new_name) }
}
