// What the volunteer takes away: a few small packages for each suspected cause.
import icons { Icon }
import widgets/toasts
import ../browsing
import ../rules/packages { Package }
import ../rules/shortlist { Errand }
import ./package_details { PackageButton }
import ./tags { Swatch }

fn summary(errand: Errand) -> Text {
  failures = errand.failing.with_noun("failure", "failures")
  cause = errand.cause else return "{failures} with no suspected cause"
  var described = "{failures} with {cause.groups.map(group => group.label()).join(", or ")}"
  if errand.would_pass is some(count) { described.add("; {count.with_commas()} would pass") }
  if errand.taken_out > 0 {
    described.add("; {errand.taken_out.with_commas()} taken out")
  }

  described
}

fn as_text(errand: Errand) -> Text {
  picks = errand.picks.map(pick => "- {pick.name}, {pick.lines.with_commas()} lines\n")
  "{errand.title()} ({summary(errand)})\n{picks.join("")}"
}

action copy_shortlist() {
  skip if running

  if await Clipboard.write(browsing.errands.map(as_text).join("\n")) {
    toasts.show("Copied the shortlist.", kind: :success)
  } else {
    toasts.show("This browser wouldn’t copy the shortlist.", kind: :error)
  }
}

pub view Shortlist() {
  <section class="stack">
    <header>
      <hgroup>
        <h2>"Small packages to start with"</h2>
        <p>
          "These are the smallest failures under each cause. Where there’s a choice, they’re ones that "
          "its fix alone would make pass, or else are under no other cause, so they make a fair test of "
          "one fix. Open one to see how its builds differ."
        </p>
      </hgroup>
      <button class="primary" on.click={copy_shortlist()}>
        <Icon name={icons.clipboard}/>"Copy as text"
      </button>
    </header>
    for at, errand in browsing.errands key at { <ErrandCard errand={errand}/> }
  </section>
}

view ErrandCard(errand: Errand) {
  <article class="errand">
    <div>
      <h3>
        if errand.cause is some(cause) { <Swatch color={cause.color}/> }
        {errand.title()}
      </h3>
      <p class="muted summary">{summary(errand)}</p>
    </div>
    <ol>
      for pick in errand.picks { <Pick package={pick}/> }
    </ol>
  </article>
}

view Pick(package: Package) {
  <li>
    <div class="row">
      <PackageButton name={package.name}/>
      <span class="end size">"{package.lines.with_commas()} lines"</span>
    </div>
    <p class="muted">{package.facets.map(facet => "{facet.label}").join(", ")}</p>
  </li>
}
