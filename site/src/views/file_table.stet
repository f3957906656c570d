// The files that some failures differ in.
import fields { Fields }
import icons { Icon }
import extra/data_table { column }
import ../browsing
import ../rules/differences { what_differs }
import ../rules/files { File }
import ../rules/groups { Group }
import ../rules/packages { Package }
import ./clicks { is_first_click }
import ./tags { FileTag }

data Row { file: File, failing: Int, alone: Int }
Row is Fields

pub view WhatDiffers() {
  <section class="stack differs" tabindex="-1" aria-labelledby="differs-heading">
    <hgroup>
      <h2 id="differs-heading">"What differs"</h2>
      <p>
        "The files that come out differently in this list’s failures, with * for the package’s name. "
        "Choose one to narrow the list to it."
      </p>
    </hgroup>
    if browsing.listed_tally.failing == 0 {
      <p class="nothing">"This list has no failures, so no file differs."</p>
    } else {
      <FileTable packages={browsing.listed}>
        view name(file) { <NarrowButton file={file}/> }
      </FileTable>
    }
  </section>
}

view NarrowButton(file: File) {
  is_applied = browsing.filter.files.has(file)

  // The rows move after a click, so the second click of a double one would land on another file.
  // It's never `disabled`, which would drop the keyboard's focus.
  <button
    class="plain row-link choice"
    aria-label="Narrow to {file.path}"
    aria-disabled={is_applied}
    on.click={if is_first_click(event) { browsing.narrow_to_file(file) }}
  >
    <FileTag file={file}/>
    if is_applied { <span class="badge">"in the filter"</span> }
  </button>
}

// The rows are of the group as it came, so they hold still while she tries one file and another.
pub view FileChooser(group: Group, edit chosen: File?) {
  <section class="chooser" aria-labelledby="chooser-heading">
    <h3 id="chooser-heading">"What differs"</h3>
    <p class="muted">
      "These are the group’s failures in the whole archive. Choose a file to set aside only those "
      "that differ in it, and choose it again to take that back."
    </p>
    <FileTable packages={group.members(browsing.all_packages)}>
      view name(file) {
        if group.files.has(file) {
          <span class="choice fixed">
            <FileTag file={file}/><span class="badge">"in the group"</span>
          </span>
        } else {
          <ChooseButton file={file} chosen={edit @chosen}/>
        }
      }
    </FileTable>
  </section>
}

view ChooseButton(file: File, edit chosen: File?) {
  // A double click on the button that opens the dialog would otherwise choose a file.
  <button
    type="button"
    class="plain row-link choice"
    aria-label="Only those that differ in {file.path}"
    aria-pressed={@chosen == file}
    on.click={
      if is_first_click(event) {
        @chosen = if @chosen == file { none } else { file }
      }
    }
  >
    <FileTag file={file}/>
    if @chosen == file { <Icon name={icons.check}/> }
  </button>
}

// `name` draws a row's first cell.
view FileTable(packages: [Package], name: view(File)) {
  live columns = [
    column("file", "File", sortable: false),
    column("failing", "Differ in it", sortable: false),
    column("alone", "In it alone", sortable: false),
  ]
  live rows =
    what_differs(packages).map(it => Row { file: it.file, failing: it.failing, alone: it.alone })
  live table = data_table.table(@rows, row => row.file.name, @columns)

  <data_table.Table table={@table} label="Files that differ" cards={false} class="files">
    view cell(row, field) {
      match field {
        "file" => name(row.file)
        else => <span class="number">{@table.cell_text(row, field)}</span>
      }
    }
  </data_table.Table>
}
