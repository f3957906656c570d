// The dialog that renames a cause. A rename that comes too late is in late_changes.tests.
import test_tabs { open_tab }
import ../helpers { cause_names, set_aside_lead }

with test_tabs

test "a cause can be renamed, unless the name is blank or taken" {
  tab = open_tab("/?list=cmake")
  set_aside_lead(tab, "Sphinx", "Dates")
  set_aside_lead(tab, "build path", "Pths")
  tab.click("Rename Pths")
  tab.type("Suspected cause", "dates")
  expect tab.is_disabled("Rename") and tab.is_visible("Another cause has that name.")
  tab.type("Suspected cause", " ")
  expect tab.is_disabled("Rename")
  tab.type("Suspected cause", "Paths")
  tab.click("Rename")
  expect cause_names(tab) == ["Dates", "Paths"]
}
