// Says what the list is narrowed to, and how many packages that leaves.
import icons { Icon }
import text_search
import unicode
import widgets/combobox { MultiSelect, Option }
import ../browsing
import ../rules/facets { Facet }
import ../rules/files { File }
import ../rules/groups { Condition, Group, file_slug }
import ./set_aside

fn option_for(condition: Condition) -> Option {
  Option { value: condition.slug(), label: condition.label() }
}

fn option_for_file(file: File) -> Option { Option { value: file_slug(file), label: file.path } }

// Enter picks the first option, so for "make", Make has to come before CMake.
fn options_matching(search: Str) -> List<Option> {
  typed = text_search.fold(unicode.trim(search))
  [true, false]
    .flat_map(is_present => Facet.all.map(facet => option_for(Condition { facet, is_present })))
    .filter(option => text_search.contains(option.label, typed))
    .sorted_by(option => not text_search.fold(option.label).starts_with(typed))
}

pub view FilterBar() {
  var search = ""

  <section class="stack filter-bar" aria-label="This list">
    <div class="controls">
      <MultiSelect
        aria-label="Narrow the list"
        placeholder="Narrow by a tool, helper or symptom…"
        chosen={
          browsing.filter.conditions.map(option_for) + browsing.filter.files.map(option_for_file)
        }
        options={options_matching(@search)}
        on.search={@search = value}
        on.change={browsing.show(Group.from_slug(value.map(option => option.value).join(".")))}
      />
      if not browsing.filter.is_everything() {
        <button class="ghost" on.click={browsing.clear()}>"Clear"</button>
        <button
          disabled={browsing.listed_tally.failing == 0}
          on.click={set_aside.ask_about(browsing.filter)}
        >
          <Icon name={icons.archive}/>"Set aside this list"
        </button>
      }
    </div>
    <div class="row">
      <ListTotals/>
      if browsing.set_aside_count > 0 {
        <label class="end">
          <input
            type="checkbox"
            checked={browsing.includes_set_aside}
            on.change={browsing.include_set_aside(checked)}
          />
          "Include {browsing.set_aside_count.with_commas()} set aside"
        </label>
      }
    </div>
    if not browsing.filter.files.is_empty() { <FilesNote files={browsing.filter.files}/> }
  </section>
}

view FilesNote(files: [File]) {
  <p class="muted files-note">
    "Only failures that differ in {files.map(file => "{file.path}").join(" and ")} are listed. "
    "Passing and untested packages stay, so the leads show what goes with "
    if files.size == 1 { "that file." } else { "those files." }
  </p>
}

view ListTotals() {
  tally = browsing.listed_tally

  <p class="totals">
    <strong>{browsing.listed.size.with_noun("package", "packages")}</strong>
    ": "
    <span class="failing">"{tally.failing.with_commas()} failing"</span>
    ", "
    <span class="passing">"{tally.passing.with_commas()} passing"</span>
    ", "
    <span class="muted">"{(browsing.listed.size - tally.tested()).with_commas()} untested"</span>
  </p>
}
