// The dialog that asks which cause a group should be set aside under.
import unicode
import widgets/dialog { Dialog }
import widgets/toasts
import ../browsing
import ../notes
import ../rules/counts { tally }
import ../rules/files { File }
import ../rules/groups { Group }
import ../rules/hunches { suggested_name }
import ../rules/progress { Forecast, forecast }
import ./file_table { FileChooser }
import ./tags { GroupTags, Swatch }

var pending: Group? = none

pub fn ask_about(group: Group) {
  notes.catch_up()
  @pending = group
}

pub view SetAsideDialog() {
  if @pending is some(group) {
    <Dialog aria-label="Set a group aside" on.close={@pending = none}>
      <CauseForm offered={group}/>
    </Dialog>
  }
}

view CauseForm(offered: Group) {
  var chosen_file: File? = none
  live group = if @chosen_file is some(file) { offered.with_file(file) } else { offered }

  // The field follows the suggestion until she changes it, since another tab may take that name.
  var own_name: Text? = none
  live suggestion = suggested_name(@group, browsing.all_packages, notes.notebook)
  live name = @own_name else @suggestion
  live is_unnamed = unicode.trim(@name).is_empty()
  live joined = notes.notebook.cause_named(@name)
  live expected = forecast(browsing.all_packages, notes.notebook, @group, @joined)

  fn save() {
    if @is_unnamed { return }
    notes.catch_up()

    // This comes before the change, which leaves nothing more to forecast. If the save then fails,
    // its warning is also the last thing that she's told.
    toasts.show(
      "Set aside {@expected.fall.with_noun("more failure", "more failures")}.",
      kind: :success,
    )

    notes.set_aside(@group, @name)
    browsing.move_on_from(@group)
    @pending = none
  }

  <form on.submit={save()}>
    <h2>"Set aside " <GroupTags group={@group}/></h2>
    <FileChooser group={offered} chosen={edit @chosen_file}/>
    <Effect group={@group} expected={@expected}/>
    <label>
      "Suspected cause"
      <input
        autofocus
        autocomplete="off"
        aria-describedby="destination"
        value={@name}
        on.input={@own_name = if value == @suggestion { none } else { value }}
      />
    </label>
    <p class="destination muted" id="destination" role="status">
      if @joined is some(cause) {
        "Joins your cause " <strong>{cause.name}</strong>
      } else if not @is_unnamed {
        "Starts a new cause"
      }
    </p>
    if not notes.notebook.causes.is_empty() {
      <div class="row earlier" role="group" aria-label="Your causes so far">
        for at, cause in notes.notebook.causes key at {
          <button
            type="button"
            class="small"
            aria-pressed={@joined?.name == cause.name}
            on.click={@own_name = cause.name}
          >
            <Swatch color={cause.color}/>{cause.name}
          </button>
        }
      </div>
    }
    <footer>
      <button type="button" on.click={@pending = none}>"Cancel"</button>
      <button class="primary" disabled={@is_unnamed}>"Set aside"</button>
    </footer>
  </form>
}

view Effect(group: Group, expected: Forecast) {
  members = group.members(browsing.all_packages)
  failing = tally(members).failing
  already = failing - expected.fall - expected.kept_out
  before = browsing.totals.unexplained

  <div class="effect">
    <p class="change" role="status">
      "Unexplained failures: "
      <strong>"{before.with_commas()} → {(before - expected.fall).with_commas()}"</strong>
    </p>
    <p class="muted detail">
      if group.files.is_empty() {
        "Of this group’s {members.size.with_noun("package", "packages")}, {failing.with_noun("fails", "fail")}. "
      } else {
        "This group has {failing.with_noun("failure", "failures")}. "
      }
      if already > 0 {
        "Of those, {already.with_noun("is", "are")} set aside already, and won’t be subtracted again. "
      }
      if expected.kept_out > 0 {
        "{expected.kept_out.with_noun("failure was", "failures were")} taken out of this cause, and will stay unexplained. "
      }
      if not group.files.is_empty() {
        "Passing and untested packages stay in the list."
      } else if expected.kept_out > 0 {
        "The rest of the group leaves the list."
      } else {
        "The whole group leaves the list, so that the rest are compared fairly."
      }
    </p>
  </div>
}
