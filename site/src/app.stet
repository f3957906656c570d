import widgets/toasts { ToastList }
import widgets/tooltips { Tooltips }
import ./browsing
import ./views/facet_list { FacetList }
import ./views/filter_bar { FilterBar }
import ./views/lead_cards { Leads }
import ./views/package_details { PackageDialog }
import ./views/package_table { PackageTable }
import ./views/progress_panel { ProgressPanel }
import ./views/set_aside { SetAsideDialog }

view Page() {
  <div class="page">
    <header class="masthead">
      <hgroup>
        <h1>"What Failing Builds Share"</h1>
        <p>
          "A package fails when two builds of it differ. Find what the failures have in common, set "
          "that group aside, and see what stands out next."
        </p>
      </hgroup>
    </header>
    <main class="workspace">
      <Explore/>
      <ProgressPanel/>
    </main>
    <SetAsideDialog/>
    <PackageDialog/>
    <ToastList/>
    <Tooltips/>
  </div>
}

view Explore() {
  <div class="explore">
    <FacetList/>
    <div class="stack findings">
      <FilterBar/>
      <Leads/>
      <PackageTable key={browsing.filter.slug()}/>
    </div>
  </div>
}
