// The dialog that asks which cause a group should be set aside under.
import unicode
import widgets/dialog { Dialog }
import widgets/toasts
import ../browsing
import ../notes
import ../rules/counts { tally }
import ../rules/files { File }
import ../rules/groups { Group }
import ../rules/hunches { suggested_name }
import ../rules/progress { newly_explained }
import ./file_table { FileChooser }
import ./tags { GroupTags, Swatch }

var pending: Group? = none

pub fn ask_about(group: Group) {
  notes.catch_up()
  @pending = group
}

pub view SetAsideDialog() {
  if @pending is some(group) {
    <Dialog aria-label="Set a group aside" on.close={@pending = none}>
      <CauseForm offered={group}/>
    </Dialog>
  }
}

view CauseForm(offered: Group) {
  var chosen_file: File? = none
  live group = if @chosen_file is some(file) { offered.with_file(file) } else { offered }

  // The field follows the suggestion until she changes it, since another tab may take that name.
  var own_name: Text? = none
  live suggestion = suggested_name(@group, browsing.all_packages, notes.notebook)
  live name = @own_name else @suggestion
  live is_unnamed = unicode.trim(@name).is_empty()
  live joined_at = notes.notebook.position_of(@name)
  live fall = newly_explained(browsing.all_packages, notes.notebook, @group)

  fn save() {
    if @is_unnamed { return }
    notes.catch_up()
    toasts.show("Set aside {@fall.with_noun("more failure", "more failures")}.", kind: :success)
    notes.set_aside(@group, @name)
    browsing.move_on_from(@group)
    @pending = none
  }

  <form on.submit={save()}>
    <h2>"Set aside " <GroupTags group={@group}/></h2>
    <FileChooser group={offered} chosen={edit @chosen_file}/>
    <Effect group={@group} fall={@fall}/>
    <label>
      "Suspected cause"
      <input
        autofocus
        autocomplete="off"
        aria-describedby="destination"
        value={@name}
        on.input={@own_name = if value == @suggestion { none } else { value }}
      />
    </label>
    <p class="destination muted" id="destination" role="status">
      if @joined_at is some(at) {
        "Joins your cause " <strong>{notes.notebook.causes[at].name}</strong>
      } else if not @is_unnamed {
        "Starts a new cause"
      }
    </p>
    if not notes.notebook.causes.is_empty() {
      <div class="row earlier" role="group" aria-label="Your causes so far">
        for at, cause in notes.notebook.causes key at {
          <button
            type="button"
            class="small"
            aria-pressed={@joined_at == at}
            on.click={@own_name = cause.name}
          >
            <Swatch color={cause.color}/>{cause.name}
          </button>
        }
      </div>
    }
    <footer>
      <button type="button" on.click={@pending = none}>"Cancel"</button>
      <button class="primary" disabled={@is_unnamed}>"Set aside"</button>
    </footer>
  </form>
}

view Effect(group: Group, fall: Size) {
  members = group.members(browsing.all_packages)
  failing = tally(members).failing
  before = browsing.totals.unexplained

  <div class="effect">
    <p class="change" role="status">
      "Unexplained failures: "
      <strong>"{before.with_commas()} → {(before - fall).with_commas()}"</strong>
    </p>
    <p class="muted detail">
      if group.files.is_empty() {
        "Of this group’s {members.size.with_noun("package", "packages")}, {failing.with_noun("fails", "fail")}. "
      } else {
        "This group has {failing.with_noun("failure", "failures")}. "
      }
      if failing > fall {
        "Of those, {(failing - fall).with_noun("is", "are")} set aside already, and won’t be subtracted again. "
      }
      if group.files.is_empty() {
        "The whole group leaves the list, so that the rest are compared fairly."
      } else {
        "Passing and untested packages stay in the list."
      }
    </p>
  </div>
}
