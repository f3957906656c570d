// Setting aside by file. The rest of the dialog is tested in notes.tests.
import test_tabs { BrowserTab, css, open_tab }
import ../helpers { choose_file, file_table_rows, list_totals, unexplained_total }

with test_tabs

fn promise(tab: BrowserTab) -> Text { tab.texts(css(".change strong")).join("") }

test "a file that's chosen in the dialog sets aside only the failures that differ in it" {
  tab = open_tab("/")
  tab.click("Set aside pdfTeX")
  expect promise(tab) == "929 → 817" and tab.count(css(".chooser [aria-pressed=true]")) == 0
  expect file_table_rows(tab, ".chooser").first() == "doc/*/manual.pdf 100 71"
  choose_file(tab, "doc/*/manual.pdf")
  expect promise(tab) == "929 → 829"
  expect tab.texts(css(".detail"))
    == ["This group has 100 failures. Passing and untested packages stay in the list."]
  tab.click("Set aside")

  tab.visit("/?list=pdftex")
  for _ in 0..2 {
    expect tab.texts(css(".cause :is(.count, .group)"))
      == ["100 failing", "pdfTeX + doc/*/manual.pdf"]
    expect list_totals(tab) == "42 packages: 12 failing, 15 passing, 15 untested"
    expect file_table_rows(tab)[..3] == ["java/*.jar 2 2", "lib/*.a 2 2", "man/*.1 2 2"]
    tab.reload()
  }
}

test "the counts and the suggestion follow a choice that's changed or taken back, but not the rows" {
  tab = open_tab("/")
  tab.click("Set aside pdfTeX")
  before = file_table_rows(tab, ".chooser")
  choose_file(tab, "doc/*/manual.pdf")
  choose_file(tab, "lib/*.so")
  expect tab.texts(css("dialog h2")) == ["Set aside pdfTeX + lib/*.so"]
  expect promise(tab) == "929 → 924" and tab.value("Suspected cause") == "Build paths from pdfTeX"
  expect file_table_rows(tab, ".chooser") == before
    and tab.count(css(".chooser [aria-pressed=true]")) == 1

  tab.press("space")
  expect tab.texts(css("dialog h2")) == ["Set aside pdfTeX"]
  expect promise(tab) == "929 → 817" and tab.value("Suspected cause") == "Random IDs from pdfTeX"
}

test "a choice leaves a name that she has typed, and doesn't outlast the dialog" {
  tab = open_tab("/")
  tab.click("Set aside pdfTeX")
  tab.type("Suspected cause", "IDs")
  choose_file(tab, "lib/*.so")
  expect tab.value("Suspected cause") == "IDs"
  tab.click("Cancel")
  tab.click("Set aside pdfTeX")
  expect promise(tab) == "929 → 817"
}

// Twelve of the failures that differ in the PDF have Sphinx, though only ten differ in its page.
test "the dialog's rows count the group's failures that are set aside already" {
  tab = open_tab("/")
  tab.click("Set aside Sphinx")
  tab.click("Set aside")
  tab.click("Set aside pdfTeX")
  expect file_table_rows(tab, ".chooser")[..2]
    == ["doc/*/manual.pdf 100 71", "doc/*/index.html 11 1"]
  choose_file(tab, "doc/*/manual.pdf")
  expect promise(tab) == "684 → 596"
  expect tab.has_text(css(".detail"), "has 100 failures. Of those, 12 are set aside already")
}

test "the filter's file goes with a lead, and leaves the lead's other packages in the list" {
  tab = open_tab("/?list=file-shared_library")
  tab.click("Set aside CMake + build path")
  expect file_table_rows(tab, ".chooser").first() == "lib/*.so 160 139"
  expect not tab.is_visible("Only those that differ in lib/*.so")
  tab.click("Set aside")
  expect unexplained_total(tab) == "769"
  tab.visit("/?list=cmake.build_path")
  expect list_totals(tab) == "46 packages: 2 failing, 27 passing, 17 untested"

  tab.click("List CMake + build path + lib/*.so")
  expect list_totals(tab) == "204 packages: 160 failing, 27 passing, 17 untested"
}

test "a list that's set aside with one more file stays, to show what's left of it" {
  tab = open_tab("/?list=pdftex")
  tab.click("Set aside this list")
  choose_file(tab, "doc/*/manual.pdf")
  tab.click("Set aside")
  expect list_totals(tab) == "42 packages: 12 failing, 15 passing, 15 untested"
}
