// Suggests a name for a group's cause, which the volunteer is free to replace.
import ./causes { Notebook, after_setting_aside }
import ./facets { Facet }
import ./groups { Group }
import ./packages { Package }

const no_hunch = "Something"

table suggested_by(symptom: Facet) -> Str {
  :build_path => "Build paths"
  :date_stamp => "Build dates"
  :file_times => "File times"
  :host_name  => "Host names"
  :local_text => "Translated text"
  :random_id  => "Random IDs"
  :unsorted   => "Unstable order"
  else        => no_hunch
}

// Returns the commonest symptom, if more than half of the failures show it.
fn usual_symptom(failures: [Package]) -> Facet? {
  symptoms = Facet.all.filter(facet => facet.kind == :symptom)
  commonest = try symptoms.max_by(symptom => failures.count(it => it.facets.has(symptom)))
  if 2 * failures.count(it => it.facets.has(commonest)) > failures.size { commonest } else { none }
}

fn hunch(group: Group, packages: [Package]) -> Text {
  failures = group.members(packages).filter(package => package.is_failing())
  what = if usual_symptom(failures) is some(symptom) { suggested_by(symptom) } else { no_hunch }
  sources = group.conditions.filter(it => it.is_present and it.facet.kind != :symptom)
  if sources.is_empty() {
    "{what}"
  } else {
    "{what} from {sources.map(it => it.label()).join(" and ")}"
  }
}

// Groups with the same hunch probably share a fix, but "Something" claims nothing in common.
pub fn suggested_name(group: Group, packages: [Package], notebook: Notebook) -> Text {
  name = hunch(group, packages)
  if name.starts_with(no_hunch) { notebook.unused_name(name) } else { name }
}

pub proof fn something_starts_a_new_cause(group: Group, packages: [Package], notebook: Notebook) {
  spec name = suggested_name(group, packages, notebook)
  spec after = after_setting_aside(notebook, group, name)
  claim if name.starts_with("Something") {
    after.causes.last() is some(added)
      and added.groups == [group]
      and after.causes == notebook.causes + [added]
  }
}
