import unicode
import widgets/dialog { Dialog }
import ../notes
import ../rules/causes { Cause, Refused }

var renaming: Cause? = none

pub fn ask_to_rename(cause: Cause) { @renaming = cause }

pub view RenameDialog() {
  if @renaming is some(seen) {
    <Dialog aria-label="Rename a cause" on.close={@renaming = none}><NameForm seen={seen}/></Dialog>
  }
}

view NameForm(seen: Cause) {
  var new_name: Text = seen.name
  live is_gone = notes.notebook.find_seen_ignoring_case(seen) is none
  live is_taken = not @is_gone and notes.notebook.is_name_taken(@new_name, seen.name)
  live can_save = not @is_taken and not unicode.trim(@new_name).is_empty()

  fn save() {
    if not @can_save { return }

    // A refusal brings the notebook up to date, so the form then shows the reason.
    notes.rename(seen, @new_name) catch Refused(_) { return }
    @renaming = none
  }

  <form on.submit={save()}>
    <h2>"Rename a cause"</h2>
    <label>"Suspected cause" <input autofocus autocomplete="off" value={edit @new_name}/></label>
    if @is_gone {
      <p class="danger" role="alert">"This cause was renamed or removed in another tab."</p>
    } else if @is_taken {
      <p class="danger" role="alert">"Another cause has that name."</p>
    }
    <footer>
      <button type="button" on.click={@renaming = none}>"Cancel"</button>
      <button class="primary" disabled={not @can_save}>"Rename"</button>
    </footer>
  </form>
}
