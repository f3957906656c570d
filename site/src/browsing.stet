// The list that the volunteer is looking at. Its filter is in the address, so that Back undoes a
// step and a link shows the same list.
import router
import ./archive/archive
import ./rules/counts { tally }
import ./rules/groups { Condition, Group }
import ./rules/leads { promoted }

pub live all_packages = archive.made_up_packages()
pub live filter = Group.from_slug(router.query("list") else "")
pub live listed = @filter.members(@all_packages)
pub live listed_tally = tally(@listed)
pub live top_leads = promoted(@listed)

pub fn show(group: Group) { router.step("?list={group.slug()}") }

pub fn narrow(conditions: [Condition]) { show(@filter.narrowed_by(conditions)) }
