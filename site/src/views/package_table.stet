// The packages in the list. Its search and its filter only find rows, and don't affect the leads.
import fields { Fields }
import extra/data_table { column }
import ../browsing
import ../rules/facets { Kind }
import ../rules/packages { Outcome, Package }
import ./package_details { PackageButton }
import ./tags { OutcomeBadge }

data Row { name: Text, tool: Text, helpers: Text, symptoms: Text, lines: Int, outcome: Outcome }
Row is Fields

fn labels(package: Package, kind: Kind) -> Text {
  package.facets_of(kind).map(facet => "{facet.label}").join(", ")
}

fn row_for(package: Package) -> Row {
  Row {
    name: package.name,
    tool: labels(package, :tool),
    helpers: labels(package, :helper),
    symptoms: labels(package, :symptom),
    lines: package.lines,
    outcome: package.outcome,
  }
}

pub view PackageTable() {
  live columns = [
    column("name", "Package"),
    column("tool", "Tool"),
    column("helpers", "Helpers", sortable: false, cell_class: "wrap"),
    column("symptoms", "Symptoms", sortable: false, cell_class: "wrap"),
    column("lines", "Lines"),
    column("outcome", "Result", filter: true, cell_class: "card-top"),
  ]
  live rows = browsing.listed.map(row_for)
  live table = data_table.table(@rows, row => row.name, @columns, default_sort: "outcome,lines")

  <section class="stack packages" aria-labelledby="packages-heading">
    <div class="row">
      <h2 id="packages-heading">"Packages"</h2>
      <data_table.Search table={@table} label="Search this table" class="end"/>
      <data_table.Filter table={@table} field="outcome"/>
    </div>
    <data_table.Table table={@table} label="Packages" empty="This list has no packages.">
      view cell(row, field) {
        match field {
          "name" => <PackageButton name={row.name}/>
          "outcome" => <OutcomeBadge outcome={row.outcome}/>
          "lines" => <span>{row.lines.with_commas()}<span class="narrow-only">" lines"</span></span>
          else => "{@table.cell_text(row, field)}"
        }
      }
    </data_table.Table>
    <data_table.Footer table={@table}/>
  </section>
}
