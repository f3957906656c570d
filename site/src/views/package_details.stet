// One package, with what differed between its two builds.
import extra/diff_view
import extra/viewers/diffs
import widgets/dialog { Dialog }
import ../browsing
import ../notes
import ../rules/facets { Kind }
import ../rules/groups { Group }
import ../rules/packages { Difference, Outcome, Package }
import ./tags { GroupTags, OutcomeBadge, Swatch }

var opened: Package? = none

pub view PackageButton(name: Str) {
  <button
    class="link name"
    on.click={@opened = browsing.all_packages.first_where(it => it.name == name)}
  >
    {name}
  </button>
}

table explanation(outcome: Outcome) -> Str {
  :failing  => "This is what changed from its first build to its second."
  :passing  => "Its two builds were identical, bit for bit."
  :untested => "It hasn’t been built a second time, so it counts as neither failing nor passing."
}

fn compared(difference: Difference, package_name: Str) -> diffs.File {
  path = difference.file.path_in(package_name)
  diffs.compare(path, "{difference.first}\n", "{difference.second}\n", diffs.Options {})
}

pub view PackageDialog() {
  package = @opened else return

  <Dialog class="details" aria-label={package.name} on.close={@opened = none}>
    <div class="stack">
      <div class="row">
        <h2>{package.name}</h2>
        <OutcomeBadge outcome={package.outcome}/>
        <button class="end" on.click={@opened = none}>"Close"</button>
      </div>
      <Facts package={package}/>
      <p class="muted">{explanation(package.outcome)}</p>
      if package.is_failing() {
        <diff_view.Files
          files={package.differences.map(it => compared(it, package.name))}
          layout={:inline}
        />
      }
    </div>
  </Dialog>
}

view Facts(package: Package) {
  causes = notes.notebook.causes.filter(cause => cause.covers(package))

  <dl>
    for kind in Kind.all {
      facets = package.facets_of(kind)
      <dt>{kind.heading}</dt>
      <dd>
        if facets.is_empty() { "None" } else { <GroupTags group={Group.having(facets)}/> }
      </dd>
    }
    <dt>"Size"</dt>
    <dd>"{package.lines.with_commas()} lines"</dd>
    if not causes.is_empty() {
      <dt>"Set aside under"</dt>
      <dd>
        for at, cause in causes key at { <div><Swatch color={cause.color}/>" {cause.name}"</div> }
      </dd>
    }
  </dl>
}
