// Setting a group aside under a cause.
part of causes

// Adds the group to the cause that has this name, or else to a new one.
pub fn Notebook.set_aside(edit self, group: Group, name: Str) {
  claim every package: Package {
    is_added = is_in(package, group) and not is_kept_out(package, old self, name)
    is_set_aside(package, self) == (is_set_aside(package, old self) or is_added)
  }

  // The group goes under the cause that was named, once, and no other cause changes.
  spec before = old @causes
  claim if old @position_of(name) is some(named) {
    earlier = before[named].groups
    if any other in earlier { are_alike(other, group) } {
      @causes == before
    } else {
      @causes == before.with_item_at(named, Cause { ..before[named], groups: earlier + [group] })
    }
  } else {
    @causes.last() is some(added)
      and @causes == before + [added]
      and added.name == unicode.trim(name)
      and added.groups == [group]
      and added.taken_out.is_empty()
      and every other in before { other.color != added.color }
  }

  claim if has_distinct_names(old self) { has_distinct_names(self) }

  if @position_of(name) is some(at) {
    edit groups = @causes[at].groups
    if not groups.any(other => other.is_same_as(group)) { groups.push(group) }
  } else {
    @causes.push(Cause { name: unicode.trim(name), color: @unused_color(), groups: [group] })
  }
}

// A claim can't call a method that edits, so it calls this.
pub fn after_setting_aside(notebook: Notebook, group: Group, name: Str) -> Notebook {
  var after = notebook
  after.set_aside(group, name)
  after
}

fn Notebook.unused_color(self) -> Size {
  claim every cause in @causes { cause.color != result }

  for color in 0..@causes.size {
    if @causes.all(cause => cause.color != color) { return color }
  }

  // Every smaller color is taken, which leaves no cause to have this one.
  spec colors = @causes.map(cause => Int(cause.color))
  prove not colors.has(@causes.size) by {
    if colors.has(@causes.size) {
      pigeonhole(range_list(0, @causes.size + 1), it => it, colors)
    }
  }

  @causes.size
}
