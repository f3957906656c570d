// The unexplained total, and the causes that account for the rest.
import icons { Icon }
import widgets/dialog
import widgets/toasts
import ../browsing
import ../notes
import ../rules/causes { Cause, Notebook, Refused }
import ../rules/fixes { would_pass_count }
import ../rules/groups { Group }
import ../rules/progress { failing_under, taken_out_of }
import ./archive_map { ArchiveMap }
import ./clicks { is_first_click }
import ./package_details { PackageButton }
import ./rename_dialog { ask_to_rename }
import ./tags { GroupTags, Swatch }

const most_unfolded = 10

pub view ProgressPanel() {
  totals = browsing.totals

  <aside class="progress" aria-label="Progress">
    <section>
      <p class="unexplained" role="status">
        <strong class="failing">{totals.unexplained.with_commas()}</strong>
        " of {totals.failing.with_commas()} failures unexplained"
      </p>
      if browsing.would_pass_in_all is some(count) {
        <p class="all-fixed">
          <strong class="passing">{count.with_commas()}</strong>
          " would pass if every cause were fixed"
        </p>
      }
      <ArchiveMap/>
    </section>
    <Causes/>
  </aside>
}

view Causes() {
  totals = browsing.totals

  <section class="causes" id="causes" tabindex="-1">
    <header>
      <h2>"Suspected causes"</h2>
      <button class="ghost small" disabled={not notes.can_undo} on.click={notes.undo_change()}>
        <Icon name={icons.undo_2}/>"Undo"
      </button>
    </header>
    if notes.is_unreadable {
      <p class="danger" role="alert">
        "Your saved causes couldn’t be read. Setting a group aside will start a new list."
      </p>
    } else if notes.notebook.causes.is_empty() {
      <p class="muted">"None yet. When a group looks as if it shares one fix, set it aside."</p>
    }
    for at, cause in notes.notebook.causes key at { <CauseEntry cause={cause}/> }
    if totals.shared > 0 {
      <p class="muted overlap">
        "That’s {totals.explained.with_commas()} in all, since {totals.shared.with_noun("failure is", "failures are")} "
        "under more than one cause and subtracted only once."
      </p>
    }
    if not notes.notebook.causes.is_empty() { <PutEverythingBack/> }
  </section>
}

view PutEverythingBack() {
  var is_asking = false
  var notebook_at_click = Notebook {}

  fn begin_asking() {
    notes.catch_up()
    @notebook_at_click = notes.notebook
    @is_asking = true
  }

  // She's asked again if another tab changes the causes. A change that this tab hears of restarts
  // the task, and one that it hasn't heard of gets her yes refused.
  task ask {
    run while @is_asking
    restart on notes.notebook

    while @is_asking {
      seen = copy notes.notebook
      if await confirm_removing(seen, has_changed: seen != @notebook_at_click) {
        notes.put_everything_back(seen) catch Refused(_) { continue }
      }

      @is_asking = false
    }
  }

  <button class="link reset" on.click={begin_asking()}>"Put everything back"</button>
}

fn confirm_removing(seen: Notebook, has_changed: Bool) -> Bool {
  news = if has_changed { "Another tab has changed your causes. " } else { "" }
  await dialog.confirm(
    "Put everything back?",
    detail: "{news}This removes {seen.causes.size.with_noun("cause", "causes")}. "
      + "You can undo it until you reload or close this tab, or change your causes in another.",
    accept: "Put all back",
    is_destructive: true,
  )
}

view CauseEntry(cause: Cause) {
  failing = failing_under(browsing.all_packages, cause)

  <div class="cause">
    <div class="title">
      <Swatch color={cause.color}/>
      <h3>
        <button
          class="plain"
          aria-label="Rename {cause.name}"
          data-tip="Rename"
          on.click={ask_to_rename(cause)}
        >
          {cause.name}
        </button>
      </h3>
      <span class="count">"{failing.with_commas()} failing"</span>
    </div>
    if would_pass_count(browsing.all_packages, [cause]) is some(count) {
      <p class="would-pass passing">"{count.with_commas()} would pass"</p>
    }
    for at, group in cause.groups key at { <GroupEntry group={group} cause={cause}/> }
    <TakenOut cause={cause}/>
  </div>
}

view TakenOut(cause: Cause) {
  packages = taken_out_of(browsing.all_packages, cause)

  if packages.is_empty() { return }

  <details class="taken-out" open={packages.size <= most_unfolded}>
    <summary>"{packages.size.with_commas()} taken out"</summary>
    <ul>
      for package in packages { <li><PackageButton name={package.name}/></li> }
    </ul>
  </details>
}

view GroupEntry(group: Group, cause: Cause) {
  fn put_it_back() {
    notes.put_back(group, cause, browsing.all_packages) catch Refused(_) {
      toasts.show("Nothing was put back, because another tab has changed this cause.")
      Window.focus("causes")
    }
  }

  <div class="entry">
    <button class="plain" aria-label="List {group.label()}" on.click={browsing.revisit(group)}>
      <GroupTags group={group}/>
    </button>
    // The key removes this button with its group, so the focus falls to the panel. Otherwise it
    // would stay here for the next group to move up. That group's button also moves under the
    // pointer, where the second click of a double one would put it back too.
    <button
      key="{group.slug()} {cause.name}"
      class="ghost icon small"
      aria-label="Put back {group.label()} from {cause.name}"
      data-tip="Put back"
      on.click={if is_first_click(event) { put_it_back() }}
    >
      <Icon name={icons.x}/>
    </button>
  </div>
}
