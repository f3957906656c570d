import widgets/dialog { ConfirmDialog }
import widgets/tabs
import widgets/toasts { ToastList }
import widgets/tooltips { Tooltips }
import ./browsing { Screen }
import ./notes
import ./views/facet_list { FacetList }
import ./views/file_table { WhatDiffers }
import ./views/filter_bar { FilterBar }
import ./views/lead_cards { Leads }
import ./views/package_details { PackageDialog }
import ./views/package_table { PackageTable }
import ./views/progress_panel { ProgressPanel }
import ./views/rename_dialog { RenameDialog }
import ./views/set_aside { SetAsideDialog }
import ./views/shortlist_screen { Shortlist }

// Undo doesn't outlast a reload, so one stray click could otherwise lose weeks of work.
claim before notes.put_everything_back(_) { dialog.confirm returned true }

view Page() {
  <div class="page">
    <header class="masthead">
      <hgroup>
        <h1>"What Failing Builds Share"</h1>
        <p>
          "A package fails when two builds of it differ. Find what the failures have in common, set "
          "that group aside, and see what stands out next."
        </p>
      </hgroup>
      <ScreenTabs/>
    </header>
    <main class="workspace">
      <tabs.Panel id="screens">
        match browsing.screen {
          :explore => <Explore/>
          :shortlist => <Shortlist/>
        }
      </tabs.Panel>
      <ProgressPanel/>
    </main>
    <footer class="muted colophon">
      "The packages and their results are made up, and say nothing about the real tools that are named. "
      "Your causes are saved in this browser."
    </footer>
    <SetAsideDialog/>
    <RenameDialog/>
    <PackageDialog/>
    <ConfirmDialog/>
    <ToastList/>
    <Tooltips/>
  </div>
}

view ScreenTabs() {
  <tabs.Tabs
    id="screens"
    aria-label="Screens"
    items={Screen.all}
    selected={browsing.screen}
    on.select={browsing.open(value)}
  >
    view label(screen) {
      match screen {
        :explore => "Explore"
        :shortlist => "Shortlist ({browsing.errands.sum(errand => errand.picks.size)})"
      }
    }
  </tabs.Tabs>
}

view Explore() {
  <div class="explore">
    <FacetList/>
    <div class="stack findings">
      <FilterBar/>
      <Leads/>
      <WhatDiffers/>
      <PackageTable key={browsing.filter.slug()}/>
    </div>
  </div>
}
