// The facets and pairs that stand out, each on a card with its evidence.
import icons { Icon }
import ../browsing
import ../rules/counts { Counts, Tally }
import ../rules/groups { Group }
import ../rules/leads { Lead }
import ../rules/ranking { least_firm_score }
import ../rules/scores
import ./archive_map { light_up }
import ./clicks { is_first_click }
import ./help { Help }
import ./set_aside
import ./tags { GroupTags }
import ./wording { gap_points, kept_share, percent, score_points, share }

const cards_at_a_time = 4

pub view Leads() {
  var card_count = cards_at_a_time
  live hidden_count = browsing.top_leads.size - @card_count

  <section class="stack" id="leads" tabindex="-1" aria-labelledby="leads-heading">
    <div class="heading">
      <hgroup>
        <h2 id="leads-heading">"What stands out"</h2>
        <p>"Leads: the facets and pairs most overrepresented among this list’s failures."</p>
      </hgroup>
      <Help/>
    </div>
    if browsing.top_leads.is_empty() {
      <div class="row nothing">
        <span>{why_no_leads(browsing.listed_tally)}</span>
        if browsing.filter.is_everything() {
          <button class="primary" on.click={browsing.open(:shortlist)}>"See the shortlist"</button>
        }
      </div>
    }
    <ol class="leads">
      for at, lead in browsing.top_leads if at < @card_count {
        <LeadCard lead={lead} is_best={at == 0}/>
      }
    </ol>
    <div class="row">
      if @hidden_count > 0 {
        <button class="link" on.click={@card_count += cards_at_a_time}>"Show more leads"</button>
        <span class="muted">"{@hidden_count} not shown"</span>
      }
      if @card_count > cards_at_a_time {
        <button class="link end" on.click={@card_count = cards_at_a_time}>
          "Show fewer leads"
        </button>
      }
    </div>
  </section>
}

fn why_no_leads(tally: Tally) -> Str {
  if tally.failing == 0 { return "Nothing in this list fails." }
  if tally.passing == 0 {
    return "Nothing in this list passes, so there’s nothing to compare with."
  }

  "No facet or pair stands out among these failures. Try reading the smallest ones."
}

view LeadCard(lead: Lead, is_best: Bool) {
  kept = kept_share(scores.evidence(lead.counts))

  <li
    class="lead"
    on.pointerenter={light_up(lead.group())}
    on.pointerleave={light_up(none)}
    on.focusin={light_up(lead.group())}
    on.focusout={light_up(none)}
  >
    <header>
      <div>
        <h3><GroupTags group={lead.group()}/></h3>
        <p class="working">"{gap_points(scores.gap(lead.counts))}-point gap × {kept} for size"</p>
      </div>
      <p class="score">
        <strong>{score_points(lead.score)}</strong>
        <small>
          if lead.score < least_firm_score { "may be chance" } else { "score" }
        </small>
      </p>
    </header>
    <CountsTable counts={lead.counts}/>
    <LeadButtons group={lead.group()} is_best={is_best}/>
  </li>
}

view LeadButtons(group: Group, is_best: Bool) {
  // The cards change after a click, so the second click of a double one would land on another lead.
  <footer class="row">
    <button
      class="small"
      aria-label="Narrow to {group.label()}"
      on.click={if is_first_click(event) { browsing.narrow(group.conditions) }}
    >
      <Icon name={icons.funnel}/>"Narrow"
    </button>
    <button
      class="small"
      class.primary={is_best}
      aria-label="Set aside {group.label()}"
      on.click={set_aside.ask_about(browsing.filter.narrowed_by(group.conditions))}
    >
      <Icon name={icons.archive}/>"Set aside…"
    </button>
  </footer>
}

view CountsTable(counts: Counts) {
  <table>
    <thead>
      <tr>
        <td></td>
        <th scope="col">"Failing"</th>
        <th scope="col">"Passing"</th>
        <th scope="col">"Failure rate"</th>
      </tr>
    </thead>
    <tbody>
      <TallyRow label="With" tally={counts.having}/>
      <TallyRow label="Without" tally={counts.lacking}/>
    </tbody>
  </table>
}

view TallyRow(label: Str, tally: Tally) {
  <tr>
    <th scope="row">{label}</th>
    <td class="count failing">{tally.failing.with_commas()}</td>
    <td class="count passing">{tally.passing.with_commas()}</td>
    <td class="rate">
      <div>
        <span class="bar"><span style.width="{share(tally.failing, tally.tested())}%"></span></span>
        {percent(tally.failing, tally.tested())}
      </div>
    </td>
  </tr>
}
