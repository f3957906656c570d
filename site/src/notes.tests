// Undo. Each change is tested with the view that makes it.
import json
import test_tabs { css, open_tab }
import ./helpers {
  cause_names, open_and_set_aside, set_aside_lead, stored_notebook, unexplained_total,
}

with test_tabs

test "Undo doesn't erase a cause from another tab that this one hasn't heard of" {
  tab = open_tab("/?list=cmake")
  set_aside_lead(tab, "Sphinx", "Dates")
  var theirs = stored_notebook(tab)
  theirs.set_aside(Group.having([:jam]), "Users")
  tab.store(:local, "notebook", json.encode(theirs), is_heard: false)

  tab.click("Undo")
  expect tab.stored(:local, "notebook") == json.encode(theirs)
  expect cause_names(tab) == ["Dates", "Users"] and tab.is_disabled("Undo")
}

test "Undo goes back one change at a time, and what it restores is saved" {
  tab = open_tab("/")
  set_aside_lead(tab, "Sphinx", "Dates")
  set_aside_lead(tab, "CMake + build path", "Paths")
  tab.click("Undo")
  expect unexplained_total(tab) == "684"
  tab.click("Undo")
  expect tab.is_disabled("Undo")
  tab.reload()
  expect unexplained_total(tab) == "929"
}

test "a change that leaves the causes as they were gives nothing to undo" {
  set_time_limit(120s)
  tab = open_and_set_aside("maven", "Jars")
  tab.reload()
  tab.click("Rename Jars")
  tab.type("Suspected cause", " Jars ")
  tab.click("Rename")
  expect tab.count(css("dialog")) == 0 and tab.is_disabled("Undo")

  tab.click("List Maven")
  tab.click("Set aside this list")
  tab.type("Suspected cause", "jars")
  expect tab.is_visible("837 → 837") and tab.is_visible("Joins your cause Jars")
  tab.click("Set aside")
  expect tab.is_visible("Set aside 0 more failures.") and tab.is_disabled("Undo")
  expect cause_names(tab) == ["Jars"] and tab.texts(css(".cause .group")) == ["Maven"]
}
