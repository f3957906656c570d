// The dialog that sets a group aside.
import test_tabs { BrowserTab, css, open_tab }
import ../helpers {
  cause_figures, cause_names, causes_named, choose_file, file_table_rows, list_totals,
  open_and_set_aside, open_with_saved, set_aside_lead, set_aside_list, take_out_a_pick, text_of,
  unexplained_total,
}

with test_tabs

// What is set aside

test "setting a group aside lowers the total, shows what's next and outlasts a reload" {
  tab = open_tab("/")
  expect unexplained_total(tab) == "929"
  tab.click("Set aside Sphinx")
  expect tab.value("Suspected cause") == "Build dates from Sphinx"
  expect tab.is_visible("929 → 684")
  tab.press("enter")
  tab.reload()
  expect unexplained_total(tab) == "684"
  expect tab.texts(css(".lead:first-child h3")) == ["CMake + build path"]
  expect tab.texts(css(".lead:first-child .count")) == ["156", "27", "528", "2,641"]
}

test "a lead in a narrowed list is set aside along with the filter" {
  tab = open_tab("/?list=cmake")
  set_aside_lead(tab, "build path", "Paths")
  expect tab.is_visible("List CMake + build path")
  expect unexplained_total(tab) == "767"
}

test "setting the whole list aside goes back to the archive, and the group can be listed again" {
  tab = open_and_set_aside("jam", "User names")
  expect tab.texts(css(".totals .failing")) == ["923 failing"]
  tab.click("List Jam")
  expect tab.texts(css(".totals .failing")) == ["6 failing"]
  tab.click(css(".filter-bar [type=checkbox]"))
  expect tab.texts(css(".totals .failing")) == ["0 failing"]
}

test "a group leaves the list when it's set aside, even if such packages were being shown" {
  tab = open_tab("/?list=cmake&aside=shown")
  tab.click("Set aside build path")
  tab.click("Set aside")
  expect tab.texts(css(".totals")) == ["525 packages: 32 failing, 440 passing, 53 untested"]
}

// Sphinx has 63 failures with no date stamp, and python-wrenmesh makes 64 that are unexplained.
test "the dialog doesn't promise a failure that was taken out of the cause that a group joins" {
  set_time_limit(120s)
  tab = open_tab("/")
  set_aside_list(tab, "sphinx.date_stamp", "Dates")
  take_out_a_pick(tab, "python-wrenmesh")
  tab.visit("/?list=sphinx")
  tab.click("Set aside this list")
  counts = "Of this group’s 312 packages, 245 fail. Of those, 181 are set aside already, and won’t "
    + "be subtracted again."
  tab.type("Suspected cause", "Other")
  expect tab.texts(css(".change strong, .detail")) == [
    "748 → 684",
    "{counts} The whole group leaves the list, so that the rest are compared fairly.",
  ]

  tab.type("Suspected cause", "dates")
  expect tab.texts(css(".change strong, .detail")) == [
    "748 → 685",
    "{counts} 1 failure was taken out of this cause, and will stay unexplained. The rest of the "
      + "group leaves the list.",
  ]

  tab.click("Set aside")
  expect tab.is_visible("Set aside 63 more failures.") and unexplained_total(tab) == "685"
  expect cause_figures(tab) == ["Dates", "244 failing", "1 taken out"]
}

// The cause's name

test "a cause needs a name, and a dialog that's canceled leaves nothing behind" {
  tab = open_tab("/")
  tab.click("Set aside Sphinx")
  tab.type("Suspected cause", "  ")
  expect tab.is_disabled("Set aside")
  tab.press("enter")
  tab.press("escape")
  expect unexplained_total(tab) == "929" and tab.is_disabled("Undo")
  tab.click("Set aside pdfTeX")
  expect tab.value("Suspected cause") == "Random IDs from pdfTeX"
}

test "a group can join an earlier cause" {
  tab = open_tab("/")
  set_aside_lead(tab, "Sphinx", "Manuals")
  tab.click("Set aside pdfTeX")
  expect tab.count(css(".earlier [aria-pressed=true]")) == 0
  tab.click(css(".earlier button", text: "Manuals"))
  expect tab.texts(css(".earlier [aria-pressed=true]")) == ["Manuals"]
  tab.click("Set aside")
  expect cause_names(tab) == ["Manuals"]
  expect tab.texts(css(".cause .group")) == ["Sphinx", "pdfTeX"]
}

// Sets aside Jam + no gzip as suggested, and then opens the dialog for all of Jam.
fn open_on_a_second_something() -> BrowserTab {
  tab = open_tab("/?list=jam.no-gzip")
  tab.click("Set aside this list")
  expect tab.value("Suspected cause") == "Something from Jam"
  tab.click("Set aside")
  tab.visit("/?list=jam")
  tab.click("Set aside this list")
  tab
}

fn destination(tab: BrowserTab) -> Text { tab.texts(css(".destination")).join("") }

test "a second Something is numbered, and starts a cause of its own" {
  tab = open_on_a_second_something()
  expect tab.value("Suspected cause") == "Something from Jam 2"
  expect destination(tab) == "Starts a new cause"
  tab.click("Set aside")
  expect cause_names(tab) == ["Something from Jam", "Something from Jam 2"]
  expect tab.texts(css(".cause .count")) == ["5 failing", "6 failing"]
  expect tab.has_text(css(".overlap"), "since 5 failures are under more than one cause")
  expect unexplained_total(tab) == "923"
}

test "a name that's typed over the suggestion joins the cause that has it, and says so" {
  tab = open_on_a_second_something()
  tab.type("Suspected cause", " something from JAM ")
  expect destination(tab) == "Joins your cause Something from Jam"
  tab.click("Set aside")
  expect cause_names(tab) == ["Something from Jam"]
  expect tab.texts(css(".cause .group")) == ["Jam + no gzip", "Jam"]
  expect tab.texts(css(".cause .count")) == ["6 failing"] and unexplained_total(tab) == "923"
}

test "a suggestion that names a symptom gets no number, and says that it joins its cause" {
  tab = open_tab("/")
  tab.click("Set aside Sphinx + date stamp")
  tab.click("Set aside")
  tab.visit("/?list=sphinx")
  tab.click("Set aside this list")
  expect tab.value("Suspected cause") == "Build dates from Sphinx"
  expect destination(tab) == "Joins your cause Build dates from Sphinx"
  tab.click("Set aside")
  expect cause_names(tab) == ["Build dates from Sphinx"]
  expect tab.texts(css(".cause .count")) == ["245 failing"] and unexplained_total(tab) == "684"
}

test "the line under the name follows typing, picking and another tab's changes" {
  tab = open_with_saved("/?list=jam", causes_named(["Dates", "Paths"]))
  tab.click("Set aside this list")
  for (typed, line) in [
    ("date", "Starts a new cause"),
    ("dates", "Joins your cause Dates"),
    ("", ""),
    ("dates 2", "Starts a new cause"),
    ("  ", ""),
  ] {
    tab.type("Suspected cause", typed)
    expect destination(tab) == line and tab.value("Suspected cause") == typed
  }

  tab.click(css(".earlier button", text: "Paths"))
  expect destination(tab) == "Joins your cause Paths"
  tab.store(:local, "notebook", text_of(causes_named(["Dates"])))
  expect destination(tab) == "Starts a new cause"
}

// Choosing a file

fn promise(tab: BrowserTab) -> Text { tab.texts(css(".change strong")).join("") }

test "a file that's chosen in the dialog sets aside only the failures that differ in it" {
  tab = open_tab("/")
  tab.click("Set aside pdfTeX")
  expect promise(tab) == "929 → 817" and tab.count(css(".chooser [aria-pressed=true]")) == 0
  expect file_table_rows(tab, ".chooser").first() == "doc/*/manual.pdf 100 71"
  choose_file(tab, "doc/*/manual.pdf")
  expect promise(tab) == "929 → 829"
  expect tab.texts(css(".detail"))
    == ["This group has 100 failures. Passing and untested packages stay in the list."]
  tab.click("Set aside")

  tab.visit("/?list=pdftex")
  for _ in 0..2 {
    expect tab.texts(css(".cause :is(.count, .group)"))
      == ["100 failing", "pdfTeX + doc/*/manual.pdf"]
    expect list_totals(tab) == "42 packages: 12 failing, 15 passing, 15 untested"
    expect file_table_rows(tab)[..3] == ["java/*.jar 2 2", "lib/*.a 2 2", "man/*.1 2 2"]
    tab.reload()
  }
}

test "the counts and the suggestion follow a choice that's changed or taken back, but not the rows" {
  tab = open_tab("/")
  tab.click("Set aside pdfTeX")
  before = file_table_rows(tab, ".chooser")
  choose_file(tab, "doc/*/manual.pdf")
  choose_file(tab, "lib/*.so")
  expect tab.texts(css("dialog h2")) == ["Set aside pdfTeX + lib/*.so"]
  expect promise(tab) == "929 → 924" and tab.value("Suspected cause") == "Build paths from pdfTeX"
  expect file_table_rows(tab, ".chooser") == before
    and tab.count(css(".chooser [aria-pressed=true]")) == 1

  tab.press("space")
  expect tab.texts(css("dialog h2")) == ["Set aside pdfTeX"]
  expect promise(tab) == "929 → 817" and tab.value("Suspected cause") == "Random IDs from pdfTeX"
}

test "a choice leaves a name that she has typed, and doesn't outlast the dialog" {
  tab = open_tab("/")
  tab.click("Set aside pdfTeX")
  tab.type("Suspected cause", "IDs")
  choose_file(tab, "lib/*.so")
  expect tab.value("Suspected cause") == "IDs"
  tab.click("Cancel")
  tab.click("Set aside pdfTeX")
  expect promise(tab) == "929 → 817"
}

// Twelve of the failures that differ in the PDF have Sphinx, though only ten differ in its page.
test "the dialog's rows count the group's failures that are set aside already" {
  tab = open_tab("/")
  tab.click("Set aside Sphinx")
  tab.click("Set aside")
  tab.click("Set aside pdfTeX")
  expect file_table_rows(tab, ".chooser")[..2]
    == ["doc/*/manual.pdf 100 71", "doc/*/index.html 11 1"]
  choose_file(tab, "doc/*/manual.pdf")
  expect promise(tab) == "684 → 596"
  expect tab.has_text(css(".detail"), "has 100 failures. Of those, 12 are set aside already")
}

test "the filter's file goes with a lead, and leaves the lead's other packages in the list" {
  tab = open_tab("/?list=file-shared_library")
  tab.click("Set aside CMake + build path")
  expect file_table_rows(tab, ".chooser").first() == "lib/*.so 160 139"
  expect not tab.is_visible("Only those that differ in lib/*.so")
  tab.click("Set aside")
  expect unexplained_total(tab) == "769"
  tab.visit("/?list=cmake.build_path")
  expect list_totals(tab) == "46 packages: 2 failing, 27 passing, 17 untested"

  tab.click("List CMake + build path + lib/*.so")
  expect list_totals(tab) == "204 packages: 160 failing, 27 passing, 17 untested"
}

test "a list that's set aside with one more file stays, to show what's left of it" {
  tab = open_tab("/?list=pdftex")
  tab.click("Set aside this list")
  choose_file(tab, "doc/*/manual.pdf")
  tab.click("Set aside")
  expect list_totals(tab) == "42 packages: 12 failing, 15 passing, 15 untested"
}
