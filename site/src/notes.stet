// The volunteer's notebook of causes, which is kept in her browser.
import storage
import extra/undo
import ./rules/causes { Cause, Notebook, NothingToChange }
import ./rules/groups { Group }
import ./rules/packages { Package }

var history = undo.History<Notebook>.new()

// Undo would erase another tab's work, so a change there ends this tab's history.
live saved = storage.slot(
  "notebook",
  Notebook {},
  from_text: Notebook.from_saved,
  on.outside_change: @history.clear(),
)

pub live notebook = @saved.value
pub live is_unreadable = @saved.is_unreadable
pub live can_undo = @history.can_undo()

pub fn set_aside(group: Group, name: Str) { change(it => it.set_aside(group, name)) }

pub fn put_back(group: Group, name: Str, archive: [Package]) {
  change(it => it.put_back(group, name, archive))
}

pub fn rename(name: Str, new_name: Str) { change(it => it.rename(name, new_name)) }

// A click that comes too late saves nothing, and leaves this tab showing what the other one did.
pub fn take_out(package: Package, cause: Cause) {
  change(it => it.take_out(package, cause)) catch NothingToChange(_) { return }
}

pub fn return_package(package: Package, cause: Cause) {
  change(it => it.return_package(package, cause)) catch NothingToChange(_) { return }
}

pub fn put_everything_back() { change(it => it.causes.clear()) }

// Takes in any change of another tab's that this one hasn't heard of.
pub fn catch_up() { @saved.read_again() }

fn change<E>(make_change: pure fn(edit Notebook) fails E) {
  @saved.read_again()
  before = copy @notebook
  @saved.change(make_change)
  if @notebook != before { @history.record(before) }
}

pub fn undo_change() {
  @saved.read_again()  // This ends the history if another tab's change hasn't been heard yet.
  var earlier = copy @notebook
  if @history.undo(edit earlier) { @saved.set(earlier) }
}
