import widgets/tooltips { Tooltips }
import ./views/facet_list { FacetList }
import ./views/filter_bar { FilterBar }
import ./views/lead_cards { Leads }

view Page() {
  <div class="page">
    <header class="masthead">
      <hgroup>
        <h1>"What Failing Builds Share"</h1>
        <p>
          "A package fails when two builds of it differ. Find what the failures have in common, set "
          "that group aside, and see what stands out next."
        </p>
      </hgroup>
    </header>
    <main><Explore/></main>
    <Tooltips/>
  </div>
}

view Explore() {
  <div class="explore">
    <FacetList/>
    <div class="stack findings">
      <FilterBar/>
      <Leads/>
    </div>
  </div>
}
