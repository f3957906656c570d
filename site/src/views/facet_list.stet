// Every facet that divides the list, with the ones that go most with failure first.
import icons { Icon }
import ../browsing
import ../rules/counts { Tally }
import ../rules/facets { Kind }
import ../rules/groups { Condition }
import ../rules/leads { Lead }
import ../rules/ranking { least_promoted_score, ranked_facets }
import ./clicks { is_first_click }
import ./tags { KindIcon }
import ./wording { score_points }

const folded_count = 4

pub view FacetList() {
  var is_open = false

  <nav class="facets" class.open={@is_open} aria-label="Facets">
    <button class="opener" aria-expanded={@is_open} on.click={@is_open = not @is_open}>
      <Icon name={icons.list_filter}/>"Browse the facets"
    </button>
    for kind in Kind.all { <FacetsOfKind kind={kind}/> }
  </nav>
}

view FacetsOfKind(kind: Kind) {
  var shows_all = false
  live ranked = ranked_facets(browsing.listed, kind)

  <section class="kind-{kind.name}" tabindex="-1">
    <header>
      <h2><KindIcon kind={kind}/>{kind.heading}</h2>
      if @ranked.size > folded_count {
        <button class="link" aria-expanded={@shows_all} on.click={@shows_all = not @shows_all}>
          if @shows_all { "Top {folded_count}" } else { "All {@ranked.size}" }
        </button>
      }
    </header>
    if @ranked.is_empty() { <p class="muted">"None of them divides this list."</p> }
    <ol>
      for at, lead in @ranked if @shows_all or at < folded_count { <FacetRow lead={lead}/> }
    </ol>
  </section>
}

view FacetRow(lead: Lead) {
  // The rows move after a click, so the second click of a double one would land on another facet.
  fn narrow(click: PointerEvent, condition: Condition) {
    if is_first_click(click) { browsing.narrow([condition]) }
  }

  facet = lead.facets.first() else return

  <li class="facet" class.promoted={lead.score >= least_promoted_score}>
    <div class="name">
      <span class="score"><span class="sr-only">"Score "</span>{score_points(lead.score)}</span>
      <button
        class="plain include"
        aria-label="Only with {facet.label}"
        on.click={narrow(event, Condition { facet })}
      >
        {facet.label}
      </button>
      <button
        class="ghost icon small"
        aria-label="Only without {facet.label}"
        data-tip="Only without {facet.label}"
        on.click={narrow(event, Condition { facet, is_present: false })}
      >
        <Icon name={icons.circle_minus}/>
      </button>
    </div>
    <TallyLine label="with" tally={lead.counts.having}/>
    <TallyLine label="without" tally={lead.counts.lacking}/>
  </li>
}

view TallyLine(label: Str, tally: Tally) {
  <p class="tally">
    <span>"{label} "</span>
    <span><span class="failing">{tally.failing.with_commas()}</span>" fail "</span>
    <span><span class="passing">{tally.passing.with_commas()}</span>" pass"</span>
  </p>
}
