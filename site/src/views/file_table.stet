// The files that some failures differ in.
import fields { Fields }
import extra/data_table { column }
import ../browsing
import ../rules/differences { what_differs }
import ../rules/files { File }
import ../rules/packages { Package }

data Row { file: File, failing: Int, alone: Int }
Row is Fields

pub view WhatDiffers() {
  <section class="stack differs" tabindex="-1" aria-labelledby="differs-heading">
    <hgroup>
      <h2 id="differs-heading">"What differs"</h2>
      <p>
        "The files that come out differently in this list’s failures. A * is the package’s name."
      </p>
    </hgroup>
    if browsing.listed_tally.failing == 0 {
      <p class="nothing">"This list has no failures, so no file differs."</p>
    } else {
      <FileTable packages={browsing.listed}/>
    }
  </section>
}

view FileTable(packages: [Package]) {
  live columns = [
    column("file", "File", sortable: false),
    column("failing", "Differ in it", sortable: false),
    column("alone", "In it alone", sortable: false),
  ]
  live rows =
    what_differs(packages).map(it => Row { file: it.file, failing: it.failing, alone: it.alone })
  live table = data_table.table(@rows, row => row.file.name, @columns)

  <data_table.Table table={@table} label="Files that differ" cards={false} class="files">
    view cell(row, field) {
      match field {
        "file" => <code>{row.file.path}</code>
        else => "{@table.cell_text(row, field)}"
      }
    }
  </data_table.Table>
}
