// Explains how to read a lead.
import widgets/dialog { Dialog }
import ../rules/ranking { least_firm_score, least_promoted_score }
import ../rules/scores { half_trust_size }
import ./wording { kept_share, score_points }

pub view Help() {
  var is_open = false

  <button class="link" on.click={@is_open = true}>"How scores work"</button>
  if @is_open {
    <Dialog class="help" aria-label="About scores" on.close={@is_open = false}>
      <div class="stack">
        <div class="row">
          <h2>"About scores"</h2>
          <button class="end" on.click={@is_open = false}>"Close"</button>
        </div>
        <Explanation/>
      </div>
    </Dialog>
  }
}

view Explanation() {
  <p>
    <strong>"The counts"</strong>
    " are of the packages in your current list. Untested ones count as neither failing nor passing. "
    "For a pair, “with” means having both halves, and “without” is everything else."
  </p>
  <p>
    <strong>"The gap"</strong>
    " is the failure rate with a facet, minus the rate without it. Rates and gaps are rounded to the "
    "nearest point only to be shown, so they can seem a point apart."
  </p>
  <p>
    <strong>"The score"</strong>
    " is the gap, discounted by the size of the smaller side. Three tested packages keep "
    "{kept_share(3)} of it, {half_trust_size} keep half, and 300 keep {kept_share(300)}. "
    "Scores are shown rounded toward zero, so 9.9 shows as 9."
  </p>
  <p>
    <strong>"A lead"</strong>
    " scores at least {score_points(least_promoted_score)}, and a pair also has to outscore both of "
    "its halves. The sidebar highlights each facet that’s a lead. Hundreds of pairs are tried, so "
    "one under {score_points(least_firm_score)} may well be chance. Even a high score is a reason to "
    "look, and not proof of a cause."
  </p>
  <p>
    <strong>"A symptom"</strong>
    " is a warning sign from a scan of one build. A passing package can show one too, such as a date "
    "stamp that never changes."
  </p>
  <p>
    <strong>"A file"</strong>
    " is a path that differs between a failure’s two builds, with * for the package’s name. Files "
    "aren’t scored, since only failures differ in any."
  </p>
  <p>
    <strong>"Unexplained"</strong>
    " failures are under no cause. One that’s under a cause may still fail once that’s fixed, if "
    "something else differs in it too. If a cause is wrong for one failure, open that package and "
    "take it out. That cause then neither explains it nor accounts for its files."
  </p>
  <p>
    "A failure " <strong>"would pass"</strong>
    " only if every file that differs in it is accounted for. A group accounts for the files that it "
    "names, in its own packages, so one that names no file accounts for none. A cause’s figure counts "
    "just its own groups. The figure for every cause also counts failures that need several fixes, "
    "and counts each failure once."
  </p>
}
