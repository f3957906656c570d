// Reading the causes that were saved.
part of causes

// Saved text may have been edited by hand, so causes that share a name are read as one.
pub fn Notebook.from_saved(text: Str) -> Notebook? {
  claim if json.try_decode<Notebook>(text) is some(saved) {
    result is some(notebook) and has_distinct_names(notebook) and every package: Package {
      is_set_aside(package, notebook) == is_set_aside(package, saved)
    }
  } else {
    result is none
  }

  // One that the page saved is read as it was.
  claim if json.try_decode<Notebook>(text) is some(saved) and has_distinct_names(saved) {
    result == saved
  }

  saved = try json.try_decode<Notebook>(text)
  var notebook = Notebook {}
  for done, cause in saved.causes {
    invariant if has_distinct_names(saved) { notebook.causes == saved.causes[..done] }

    notebook.merge(cause)
  }

  notebook
}

// Joining two that have taken out different packages would change what's set aside, so the second
// of those is numbered instead.
fn Notebook.merge(edit self, cause: Cause) {
  if @position_of(cause.name) is some(at) and @causes[at].taken_out == cause.taken_out {
    @causes[at].groups.extend(cause.groups)
  } else {
    @causes.push(Cause { ..cause, name: @unused_name(cause.name) })
  }
}
