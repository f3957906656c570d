// Finding a cause by its name, and keeping the names distinct.
part of causes

spec fn is_named(cause: Cause, name: Str) -> Bool {
  unicode.name_key(cause.name) == unicode.name_key(name)
}

// A cause is found by its name, so a change could land on the wrong one if two shared a name.
spec fn has_distinct_names(notebook: Notebook) -> Bool {
  notebook.causes.all_distinct(cause => unicode.name_key(cause.name))
}

// Names that differ only in their case, or in the space around them, are the same.
pub fn Notebook.position_of(self, name: Str) -> Size? {
  claim result == @causes.find_where(cause => is_named(cause, name))

  wanted = unicode.name_key(name)
  @causes.find_where(cause => unicode.name_key(cause.name) == wanted)
}

// Whether the package would stay out if one of its groups were set aside under this name.
pub spec fn is_kept_out(package: Package, notebook: Notebook, name: Str) -> Bool {
  notebook.position_of(name) is some(named) and is_taken_out(package, notebook.causes[named])
}

pub fn Notebook.cause_named(self, name: Str) -> Cause? {
  claim every package: Package {
    (result is some(cause) and is_taken_out(package, cause)) == is_kept_out(package, self, name)
  }

  @causes[try @position_of(name)]
}

// A cause is found by its name, so two can't share one.
pub fn Notebook.is_name_taken(self, new_name: Str, except: Str) -> Bool {
  holder = @position_of(new_name)
  holder is not none and holder != @position_of(except)
}

// A proof's text has no limit, but no cause could have a name that's too long to hold.
spec fn is_in_use(name: Str, notebook: Notebook) -> Bool {
  name.size <= Size.max_items() and any cause in notebook.causes { is_named(cause, name) }
}

// Returns the name, followed if need be by the lowest number from 2 up that makes it new.
pub fn Notebook.unused_name(self, name: Str) -> Text {
  claim not is_in_use(result, self)
  claim if is_in_use(name, self) {
    any number: Int {
      number >= 2
        and result == "{name} {number}"
        and every lower in 2..number { is_in_use("{name} {lower}", self) }
    }
  } else {
    result == name
  }

  if @position_of(name) is none { return name }
  var number = 2
  while @position_of("{name} {number}") is not none { number += 1 }
  "{name} {number}"
}
