// The volunteer's notebook of causes, the changes that she can make to it, and Undo.
import extra/undo
import ./rules/causes { Cause, Notebook }
import ./rules/groups { Group }
import ./rules/packages { Package }
import ./saving { kept_notebook }

var history = undo.History<Notebook>.new()

// Undo would erase what another tab has saved, so that ends it.
live kept = kept_notebook(on.outside_change: @history.clear())

pub live notebook = @kept.value
pub live is_unreadable = @kept.is_unreadable
pub live can_undo = @history.can_undo()

pub fn set_aside(group: Group, name: Str) { change(it => it.set_aside(group, name)) }

// Each change that's given what she has `seen` can fail with `Refused`.
pub fn put_back(group: Group, seen: Cause, archive: [Package]) {
  change(it => it.put_back(group, seen, archive))
}

pub fn put_everything_back(seen: Notebook) { change(it => it.put_everything_back(seen)) }

pub fn rename(seen: Cause, new_name: Str) { change(it => it.rename(seen, new_name)) }

pub fn take_out(package: Package, seen: Cause) { change(it => it.take_out(package, seen)) }

pub fn return_package(package: Package, seen: Cause) {
  change(it => it.return_package(package, seen))
}

pub fn undo_change() {
  catch_up()
  var earlier = copy @notebook
  if @history.undo(edit earlier) { @kept.save(earlier) }
}

// Takes in any change of another tab's that this one hasn't heard of. Each change does that for
// itself. A view must do it only before it works something out from `notebook` for a change to
// come, such as a name to suggest, or a figure to promise or announce.
pub fn catch_up() { @kept.read_again() }

// A change that's refused saves nothing, and leaves this tab showing what any other one did.
fn change<E>(make_change: pure fn(edit Notebook) fails E) {
  catch_up()
  var changed = copy @notebook
  make_change(edit changed)
  if changed != @notebook { @history.record(@notebook) }
  @kept.save(changed)
}
