// The volunteer's notebook of causes, which is kept in her browser.
import storage
import extra/undo
import widgets/toasts
import ./rules/causes { Cause, Notebook }
import ./rules/groups { Group }
import ./rules/packages { Package }

const storage_key = "notebook"

var history = undo.History<Notebook>.new()

// The notebook with this tab's changes, while those couldn't be saved.
var unsaved: Notebook? = none
var is_saving = false

// A slot stops hearing other tabs once its save has failed, so the one that's read never saves.
live writer =
  storage.slot(storage_key, Notebook {}, from_text: Notebook.from_saved, shows_notice: false)

live saved = storage.slot(
  storage_key,
  Notebook {},
  from_text: Notebook.from_saved,
  on.outside_change: if not @is_saving { give_way() },
)

pub live notebook = @unsaved else @saved.value
pub live is_unreadable = @saved.is_unreadable
pub live can_undo = @history.can_undo()

pub fn set_aside(group: Group, name: Str) { change(it => it.set_aside(group, name)) }

pub fn put_back(group: Group, cause: Cause, archive: [Package]) {
  change(it => it.put_back(group, cause, archive))
}

pub fn rename(cause: Cause, new_name: Str) { change(it => it.rename(cause, new_name)) }

pub fn take_out(package: Package, cause: Cause) { change(it => it.take_out(package, cause)) }

pub fn return_package(package: Package, cause: Cause) {
  change(it => it.return_package(package, cause))
}

pub fn put_everything_back() { change(it => it.causes.clear()) }

// Takes in any change of another tab's that this one hasn't heard of.
pub fn catch_up() { @saved.read_again() }

// A change that fails saves nothing, and leaves this tab showing what any other one did.
fn change<E>(make_change: pure fn(edit Notebook) fails E) {
  catch_up()
  var changed = copy @notebook
  make_change(edit changed)
  if changed != @notebook { @history.record(@notebook) }
  save(changed)
}

pub fn undo_change() {
  catch_up()
  var earlier = copy @notebook
  if @history.undo(edit earlier) { save(earlier) }
}

// This replaces whatever is saved, so catch up before working out the new notebook.
fn save(changed: Notebook) {
  @is_saving = true
  @writer.set(changed)
  @saved.read_again()
  @is_saving = false

  if @writer.has_failed and changed != @saved.value {
    @unsaved = changed
    warn_of_unsaved()
  } else {
    forget_unsaved()
  }
}

// Undo would erase what another tab has saved, and so would saving this tab's earlier changes.
// Those are kept if the storage was only cleared, as it may be to make room.
fn give_way() {
  @history.clear()
  if @unsaved is not none and @saved.found is not none {
    forget_unsaved()
    warn_of_dropped()
  }
}

fn forget_unsaved() {
  @unsaved = none
  warn_of_unsaved.stop()
}

action warn_of_unsaved() {
  restart if running

  await warn("Your changes couldn't be saved on this device.")
}

action warn_of_dropped() {
  restart if running

  await warn(
    "Changes that couldn't be saved here were dropped, because another tab has saved since."
  )
}

// The warning stays until she dismisses it, or its action is stopped.
fn warn(text: Str) {
  _ = await toasts.show_with_button(text, "Dismiss", kind: :warning, duration: 0s)
}
