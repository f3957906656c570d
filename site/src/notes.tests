import json
import test_tabs { BrowserTab, css, open_tab }
import ./archive/archive
import ./helpers {
  cause_names, causes_named, open_and_set_aside, open_with_saved, set_aside_lead, set_aside_list,
  stored_notebook, text_of, unexplained_total,
}

with test_tabs

test "setting a group aside lowers the total, shows what's next and outlasts a reload" {
  tab = open_tab("/")
  expect unexplained_total(tab) == "929"
  tab.click("Set aside Sphinx")
  expect tab.value("Suspected cause") == "Build dates from Sphinx"
  expect tab.is_visible("929 → 684")
  tab.press("enter")
  tab.reload()
  expect unexplained_total(tab) == "684"
  expect tab.texts(css(".lead:first-child h3")) == ["CMake + build path"]
  expect tab.texts(css(".lead:first-child .count")) == ["156", "27", "528", "2,641"]
}

// Sphinx has 245 failures, and CMake with a build path has 162. Six packages are in both.
test "a package under two causes is subtracted once" {
  tab = open_tab("/")
  set_aside_lead(tab, "Sphinx", "Dates")
  tab.click("Set aside CMake + build path")
  expect tab.is_visible("684 → 528")
  expect tab.has_text(css(".detail"), ", 162 fail. Of those, 6 are set aside already")
  tab.click("Set aside")
  expect unexplained_total(tab) == "528"
  expect tab.texts(css(".cause .count")) == ["245 failing", "162 failing"]
  expect tab.has_text(css(".overlap"), "That’s 401 in all, since 6 failures are under")

  tab.click("Put back Sphinx from Dates")
  expect unexplained_total(tab) == "767"
  tab.click("Undo")
  expect unexplained_total(tab) == "528"
}

// libmoonbrush is one of the failures that have Sphinx, CMake and Doxygen.
test "the panel counts all of a cause's groups, and the failures under three causes" {
  set_time_limit(120s)
  tab = open_tab("/")
  for (facet, cause) in [("sphinx", "A"), ("pdftex", "A"), ("doxygen", "B"), ("cmake", "C")] {
    set_aside_list(tab, facet, cause)
  }

  under = archive.made_up_packages().filter(it => it.outcome == :failing).map(it => [
    it.facets.has(:sphinx) or it.facets.has(:pdftex),
    it.facets.has(:doxygen),
    it.facets.has(:cmake),
  ])
  expect under.has([true, true, true])
  expect tab.texts(css(".cause .count"))
    == [0, 1, 2].map(at => "{under.count(it => it[at])} failing")
  explained = under.count(it => it.has(true))
  shared = under.count(it => it.count(is_under => is_under) >= 2)
  expect tab.has_text(
    css(".overlap"),
    "That’s {explained} in all, since {shared} failures are under",
  )
  expect unexplained_total(tab) == "{929 - explained}"
}

test "a lead in a narrowed list is set aside along with the filter" {
  tab = open_tab("/?list=cmake")
  set_aside_lead(tab, "build path", "Paths")
  expect tab.is_visible("List CMake + build path")
  expect unexplained_total(tab) == "767"
}

test "setting the whole list aside goes back to the archive, and the group can be listed again" {
  tab = open_and_set_aside("jam", "User names")
  expect tab.texts(css(".totals .failing")) == ["923 failing"]
  tab.click("List Jam")
  expect tab.texts(css(".totals .failing")) == ["6 failing"]
  tab.click(css(".filter-bar [type=checkbox]"))
  expect tab.texts(css(".totals .failing")) == ["0 failing"]
}

test "a group can join an earlier cause" {
  tab = open_tab("/")
  set_aside_lead(tab, "Sphinx", "Manuals")
  tab.click("Set aside pdfTeX")
  tab.click(css(".earlier button", text: "Manuals"))
  tab.click("Set aside")
  expect cause_names(tab) == ["Manuals"]
  expect tab.texts(css(".cause .group")) == ["Sphinx", "pdfTeX"]
}

test "putting back one of a cause's two groups leaves the other set aside" {
  tab = open_tab("/")
  set_aside_lead(tab, "Sphinx", "Manuals")
  set_aside_lead(tab, "pdfTeX", "Manuals")
  tab.click("Put back pdfTeX from Manuals")
  expect tab.texts(css(".cause .group")) == ["Sphinx"]
  expect unexplained_total(tab) == "684"
}

test "a cause needs a name, and a dialog that's canceled leaves nothing behind" {
  tab = open_tab("/")
  tab.click("Set aside Sphinx")
  tab.type("Suspected cause", "  ")
  expect tab.is_disabled("Set aside")
  tab.press("enter")
  tab.press("escape")
  expect unexplained_total(tab) == "929" and tab.is_disabled("Undo")
  tab.click("Set aside pdfTeX")
  expect tab.value("Suspected cause") == "Random IDs from pdfTeX"
}

test "Undo doesn't erase a cause from another tab that this one hasn't heard of" {
  tab = open_tab("/?list=cmake")
  set_aside_lead(tab, "Sphinx", "Dates")
  var theirs = stored_notebook(tab)
  theirs.set_aside(Group.having([:jam]), "Users")
  tab.store(:local, "notebook", json.encode(theirs), is_heard: false)

  tab.click("Undo")
  expect tab.stored(:local, "notebook") == json.encode(theirs)
  expect cause_names(tab) == ["Dates", "Users"] and tab.is_disabled("Undo")
}

test "a cause can be renamed, unless the name is blank or taken" {
  tab = open_tab("/?list=cmake")
  set_aside_lead(tab, "Sphinx", "Dates")
  set_aside_lead(tab, "build path", "Pths")
  tab.click("Rename Pths")
  tab.type("Suspected cause", "dates")
  expect tab.is_disabled("Rename") and tab.is_visible("Another cause has that name.")
  tab.type("Suspected cause", " ")
  expect tab.is_disabled("Rename")
  tab.type("Suspected cause", "Paths")
  tab.click("Rename")
  expect cause_names(tab) == ["Dates", "Paths"]
}

test "starting over puts everything back, and can be undone" {
  tab = open_tab("/")
  set_aside_lead(tab, "Sphinx", "Dates")
  tab.click("Put everything back")
  expect tab.has_text(css("dialog"), "This removes 1 cause.")
  tab.click("Put all back")
  expect unexplained_total(tab) == "929"
  tab.click("Undo")
  expect unexplained_total(tab) == "684"
}

fn open_with_two_suggested_causes() -> BrowserTab {
  tab = open_tab("/")
  for lead in ["Sphinx + date stamp", "CMake + build path"] {
    tab.click("Set aside {lead}")
    tab.click("Set aside")
  }

  expect unexplained_total(tab) == "589"
  tab
}

test "putting everything back asks first, and declining leaves the causes and Undo as they were" {
  set_time_limit(120s)
  tab = open_with_two_suggested_causes()
  before = tab.stored(:local, "notebook")
  tab.click("Put everything back")
  expect tab.has_text(css("dialog"), "This removes 2 causes.") and tab.is_focused("Cancel")
  expect tab.stored(:local, "notebook") == before

  tab.press(each("enter", "escape"))
  expect tab.count(css("dialog")) == 0 and unexplained_total(tab) == "589"
  expect tab.stored(:local, "notebook") == before and tab.is_focused("Put everything back")
  tab.click("Undo")
  expect unexplained_total(tab) == "747"
  expect tab.texts(css(".cause .group")) == ["Sphinx + date stamp"]
}

test "confirming puts back every cause, and one Undo brings them all back" {
  set_time_limit(120s)
  tab = open_with_two_suggested_causes()
  for _ in 0..2 {
    tab.click("Put everything back")
    tab.click("Put all back")
    expect unexplained_total(tab) == "929" and tab.count(css(".cause")) == 0
    expect tab.is_focused(css(".causes"))
    tab.click("Undo")
    expect unexplained_total(tab) == "589" and tab.count(css(".cause")) == 2
    expect tab.count(css("dialog")) == 0
  }
}

test "Undo goes back one change at a time, and what it restores is saved" {
  tab = open_tab("/")
  set_aside_lead(tab, "Sphinx", "Dates")
  set_aside_lead(tab, "CMake + build path", "Paths")
  tab.click("Undo")
  expect unexplained_total(tab) == "684"
  tab.click("Undo")
  expect tab.is_disabled("Undo")
  tab.reload()
  expect unexplained_total(tab) == "929"
}

// Sets aside Jam + no gzip as suggested, and then opens the dialog for all of Jam.
fn open_on_a_second_something() -> BrowserTab {
  tab = open_tab("/?list=jam.no-gzip")
  tab.click("Set aside this list")
  expect tab.value("Suspected cause") == "Something from Jam"
  tab.click("Set aside")
  tab.visit("/?list=jam")
  tab.click("Set aside this list")
  tab
}

fn destination(tab: BrowserTab) -> Text { tab.texts(css(".destination")).join("") }

test "a second Something is numbered, and starts a cause of its own" {
  tab = open_on_a_second_something()
  expect tab.value("Suspected cause") == "Something from Jam 2"
  expect destination(tab) == "Starts a new cause"
  tab.click("Set aside")
  expect cause_names(tab) == ["Something from Jam", "Something from Jam 2"]
  expect tab.texts(css(".cause .count")) == ["5 failing", "6 failing"]
  expect tab.has_text(css(".overlap"), "since 5 failures are under more than one cause")
  expect unexplained_total(tab) == "923"
}

test "a name that's typed over the suggestion joins the cause that has it, and says so" {
  tab = open_on_a_second_something()
  tab.type("Suspected cause", " something from JAM ")
  expect destination(tab) == "Joins your cause Something from Jam"
  tab.click("Set aside")
  expect cause_names(tab) == ["Something from Jam"]
  expect tab.texts(css(".cause .group")) == ["Jam + no gzip", "Jam"]
  expect tab.texts(css(".cause .count")) == ["6 failing"] and unexplained_total(tab) == "923"
}

test "a suggestion that names a symptom gets no number, and says that it joins its cause" {
  tab = open_tab("/")
  tab.click("Set aside Sphinx + date stamp")
  tab.click("Set aside")
  tab.visit("/?list=sphinx")
  tab.click("Set aside this list")
  expect tab.value("Suspected cause") == "Build dates from Sphinx"
  expect destination(tab) == "Joins your cause Build dates from Sphinx"
  tab.click("Set aside")
  expect cause_names(tab) == ["Build dates from Sphinx"]
  expect tab.texts(css(".cause .count")) == ["245 failing"] and unexplained_total(tab) == "684"
}

test "the line under the name follows typing, picking and another tab's changes" {
  tab = open_with_saved("/?list=jam", causes_named(["Dates", "Paths"]))
  tab.click("Set aside this list")
  for (typed, line) in [
    ("date", "Starts a new cause"),
    ("dates", "Joins your cause Dates"),
    ("", ""),
    ("dates 2", "Starts a new cause"),
    ("  ", ""),
  ] {
    tab.type("Suspected cause", typed)
    expect destination(tab) == line and tab.value("Suspected cause") == typed
  }

  tab.click(css(".earlier button", text: "Paths"))
  expect destination(tab) == "Joins your cause Paths"
  tab.store(:local, "notebook", text_of(causes_named(["Dates"])))
  expect destination(tab) == "Starts a new cause"
}
