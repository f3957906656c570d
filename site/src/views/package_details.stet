// One package, with what differed between its two builds.
import extra/diff_view
import extra/viewers/diffs
import widgets/dialog { Dialog }
import ../browsing
import ../notes
import ../rules/causes { Cause, Refused }
import ../rules/facets { Kind }
import ../rules/groups { Group }
import ../rules/packages { Difference, Outcome, Package }
import ./clicks { is_first_click }
import ./tags { GroupTags, OutcomeBadge, Swatch }

var opened: Package? = none

pub view PackageButton(name: Str) {
  <button
    class="link name"
    on.click={@opened = browsing.all_packages.first_where(it => it.name == name)}
  >
    {name}
  </button>
}

table explanation(outcome: Outcome) -> Str {
  :failing  => "This is what changed from its first build to its second."
  :passing  => "Its two builds were identical, bit for bit."
  :untested => "It hasn’t been built a second time, so it counts as neither failing nor passing."
}

fn compared(difference: Difference, package_name: Str) -> diffs.File {
  path = difference.file.path_in(package_name)
  diffs.compare(path, "{difference.first}\n", "{difference.second}\n", diffs.Options {})
}

pub view PackageDialog() {
  package = @opened else return

  <Dialog class="details" aria-label={package.name} on.close={@opened = none}>
    <div class="stack">
      <div class="row">
        <h2>{package.name}</h2>
        <OutcomeBadge outcome={package.outcome}/>
        <button class="end" on.click={@opened = none}>"Close"</button>
      </div>
      <Facts package={package}/>
      <p class="muted">{explanation(package.outcome)}</p>
      if package.is_failing() {
        <diff_view.Files
          files={package.differences.map(it => compared(it, package.name))}
          layout={:inline}
        />
      }
    </div>
  </Dialog>
}

view Facts(package: Package) {
  live verdicts = verdicts_on(package)

  <dl tabindex="-1">
    for kind in Kind.all {
      facets = package.facets_of(kind)
      <dt>{kind.heading}</dt>
      <dd>
        if facets.is_empty() { "None" } else { <GroupTags group={Group.having(facets)}/> }
      </dd>
    }
    <dt>"Size"</dt>
    <dd>"{package.lines.with_commas()} lines"</dd>
    if not @verdicts.under.is_empty() { <dt>"Set aside under"</dt> }
    for cause in @verdicts.under key cause.name {
      <CauseRow package={package} cause={cause} verdicts={@verdicts}/>
    }
    if not @verdicts.out_of.is_empty() { <dt>"Taken out of"</dt> }
    for cause in @verdicts.out_of key cause.name {
      <CauseRow package={package} cause={cause} verdicts={@verdicts}/>
    }
  </dl>
}

// The causes that a package is under or taken out of, and the way to move it between the two.
helper verdicts_on(package: Package) {
  pub live under = notes.notebook.causes.filter(cause => cause.covers(package))
  pub live out_of = notes.notebook.causes.filter(cause => cause.leaves_out(package))

  // A row looks much the same once another tab has given its name to a different cause. So this has
  // the cause that each name stood for when she first saw it here, or at her last click on it.
  var seen_by_name = Map<Text, Cause>()

  task remember_new_names {
    restart on @under, @out_of

    for cause in @under + @out_of {
      if not @seen_by_name.has(cause.name) { @seen_by_name[cause.name] = cause }
    }
  }

  fn see_afresh(name: Str) {
    if notes.notebook.cause_named(name) is some(now) { @seen_by_name[name] = now }
  }

  // Takes the package out or returns it, or else fails with `Refused`. Either way, her next click
  // is for the cause that has the name by then.
  pub fn reverse_verdict(cause: Cause) {
    on_exit(() => see_afresh(cause.name))
    seen = copy (@seen_by_name.get(cause.name) else cause)
    if cause.leaves_out(package) {
      notes.return_package(package, seen)
    } else {
      notes.take_out(package, seen)
    }
  }
}

view CauseRow(package: Package, cause: Cause, verdicts: verdicts_on) {
  // Most refusals move or remove the row, and this goes with it. So she's told only if it stays.
  var was_refused = false

  // The row moves to the other heading, and the focus goes with it.
  fn press() {
    verdicts.reverse_verdict(cause) catch Refused(_) { @was_refused = true }
    Window.focus("verdict-{cause.color}")
  }

  // Another button may land under the pointer, so the second click of a double one is ignored.
  <dd class="verdict">
    <div id="suspect-{cause.color}"><Swatch color={cause.color}/>" {cause.name}"</div>
    if package.is_failing() {
      <button
        class="small"
        id="verdict-{cause.color}"
        aria-describedby="suspect-{cause.color}"
        on.click={if is_first_click(event) { press() }}
      >
        if cause.leaves_out(package) { "Return it" } else { "Not this cause" }
      </button>
    }
    if @was_refused {
      <p class="danger" role="alert">
        "Nothing changed, because another tab has given this name to a different cause."
      </p>
    }
  </dd>
}
