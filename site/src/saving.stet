// How the notebook is kept in her browser, where a save can fail and other tabs save too.
import storage
import widgets/toasts
import ./rules/causes { Notebook }

const storage_key = "notebook"

// The notebook that this tab shows. That's the stored one, unless her latest change couldn't be
// saved. `on.outside_change` runs when anything but this tab changes the storage.
pub helper kept_notebook(on.outside_change) {
  var unsaved: Notebook? = none
  live stored = notebook_in_storage(on.outside_change: give_way())

  pub live value = @unsaved else @stored.value
  pub live is_unreadable = @stored.is_unreadable

  pub fn read_again() { @stored.read_again() }

  // This replaces whatever is stored, so read that again before working out the new notebook.
  pub fn save(changed: Notebook) {
    if @stored.write(changed) {
      forget_unsaved()
    } else {
      @unsaved = changed
      warn_of_unsaved()
    }
  }

  // Saving this tab's earlier changes would erase what another tab has saved. They're kept if the
  // storage was only cleared, as it may be to make room.
  fn give_way() {
    on.outside_change()
    if @unsaved is not none and @stored.is_found {
      forget_unsaved()
      warn_of_dropped()
    }
  }

  fn forget_unsaved() {
    @unsaved = none
    warn_of_unsaved.stop()
  }
}

// What's in the browser's storage. A slot stops hearing other tabs once its save has failed, so
// this writes through one slot and reads through another.
helper notebook_in_storage(on.outside_change) {
  // The reader takes the writer's saves for outside changes too. This tells them from another
  // tab's, or each of her own changes would end Undo.
  var is_writing = false

  live writer =
    storage.slot(storage_key, Notebook {}, from_text: Notebook.from_saved, shows_notice: false)

  live reader = storage.slot(
    storage_key,
    Notebook {},
    from_text: Notebook.from_saved,
    on.outside_change: if not @is_writing { on.outside_change() },
  )

  pub live value = @reader.value
  pub live is_found = @reader.found is not none
  pub live is_unreadable = @reader.is_unreadable

  pub fn read_again() { @reader.read_again() }

  // Returns whether the storage now has this notebook, which it may have had already.
  pub fn write(notebook: Notebook) -> Bool {
    @is_writing = true
    @writer.set(notebook)
    @reader.read_again()
    @is_writing = false
    not @writer.has_failed or notebook == @reader.value
  }
}

action warn_of_unsaved() {
  restart if running

  await warn("Your changes couldn't be saved on this device.")
}

action warn_of_dropped() {
  restart if running

  await warn(
    "Changes that couldn't be saved here were dropped, because another tab has saved since."
  )
}

// The warning stays until she dismisses it, or its action is stopped.
fn warn(text: Str) {
  _ = await toasts.show_with_button(text, "Dismiss", kind: :warning, duration: 0s)
}
