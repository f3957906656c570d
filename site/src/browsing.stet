// The list that the volunteer is looking at. Its filter is in the address, so that Back undoes a
// step and a link shows the same list.
import router
import ./archive/archive
import ./notes
import ./rules/counts { tally }
import ./rules/files { File }
import ./rules/fixes { would_pass_count }
import ./rules/groups { Condition, Group }
import ./rules/listing { Scope, listing }
import ./rules/progress { progress }
import ./rules/ranking { promoted }
import ./rules/shortlist { shortlist }

pub type Screen = explore | shortlist

pub live all_packages = archive.made_up_packages()
pub live totals = progress(@all_packages, notes.notebook)
pub live would_pass_in_all = would_pass_count(@all_packages, notes.notebook.causes)
pub live errands = shortlist(@all_packages, notes.notebook)

pub live screen = Screen.from_name(router.query("screen") else "") else :explore
pub live filter = Group.from_slug(router.query("list") else "")
pub live includes_set_aside = router.query("aside") == "shown"

pub live scope = Scope {
  filter: @filter,
  notebook: notes.notebook,
  includes_set_aside: @includes_set_aside,
}

live list = listing(@all_packages, @scope)
pub live set_aside_count = @list.set_aside_count
pub live listed = @list.packages
pub live listed_tally = tally(@listed)
pub live top_leads = promoted(@listed)

fn go_to(group: Group, includes_set_aside: Bool = false) {
  slug = group.slug()
  router.step(if includes_set_aside { "?list={slug}&aside=shown" } else { "?list={slug}" })
}

pub fn open(screen: Screen) {
  router.step(router.with_current_query("?screen={screen.name}"))
}

pub fn show(group: Group) { go_to(group, includes_set_aside: @includes_set_aside) }

pub fn clear() { go_to(Group {}) }

pub fn revisit(group: Group) { go_to(group, includes_set_aside: true) }

pub fn include_set_aside(is_on: Bool) { go_to(@filter, includes_set_aside: is_on) }

pub fn narrow(conditions: [Condition]) { show(@filter.narrowed_by(conditions)) }

pub fn narrow_to_file(file: File) {
  if not @filter.files.has(file) { show(@filter.with_file(file)) }
}

// Shows what's left once a group is set aside. If that was the whole list, it goes back out.
pub fn move_on_from(group: Group) {
  if group.is_same_as(@filter) { clear() } else if @includes_set_aside { go_to(@filter) }
}
