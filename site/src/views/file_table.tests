// What a volunteer does with the files that differ.
import test_tabs { css, open_tab }
import ../helpers { file_table_rows, list_totals, whole_archive }

with test_tabs

test "the whole list has a row for each of ten files" {
  expect file_table_rows(open_tab("/")) == [
    "doc/*/index.html 242 211",
    "lib/*.so 160 139",
    "lib/*.a 106 95",
    "doc/*/manual.pdf 100 71",
    "java/*.jar 83 79",
    "man/*.1 73 63",
    "share/*/defaults 66 48",
    "bin/* 65 61",
    "share/*/build-info 58 41",
    "src/*/bindings.rs 52 47",
  ]
}

test "a list with no failures says that no file differs" {
  tab = open_tab("/?list=go.make")
  expect file_table_rows(tab) == []
    and tab.is_visible("This list has no failures, so no file differs.")
}

test "narrowing to a file keeps what doesn't fail, says so, and leads to what goes with the file" {
  first = open_tab("/")
  expect first.count(css(".files-note")) == 0
  first.click("Narrow to lib/*.so")
  for tab in [open_tab(first.address()), first] {
    expect list_totals(tab) == "3,231 packages: 160 failing, 2,706 passing, 365 untested"
    expect tab.texts(css(".files-note")) == [
      "Only failures that differ in lib/*.so are listed. Passing and untested packages stay, so the leads show what goes with that file.",
    ]
    expect tab.texts(css(".lead:first-child :is(h3, .score strong, .count)"))
      == ["CMake + build path", "73", "160", "27", "0", "2,679"]
  }
}

test "every row leaves as many failures as it said, and Back undoes it" {
  set_time_limit(240s)
  tab = open_tab(each("/", "/?list=cmake.no-sphinx.file-shared_library"))
  (before, totals_before) = (file_table_rows(tab), list_totals(tab))
  for row in before {
    [path, failing, _] = row.words().list() else panic("not a row")
    is_applied = tab.attribute("Narrow to {path}", "aria-disabled") == "true"
    if not is_applied { tab.click("Narrow to {path}") }
    expect tab.texts(css(".totals .failing")) == ["{failing} failing"]
    if not is_applied { tab.back() }
    expect file_table_rows(tab) == before and list_totals(tab) == totals_before
  }
}

test "with two files a failure differs in both, and each can be removed like a facet" {
  tab = open_tab("/")
  tab.click("Narrow to doc/*/index.html")
  expect file_table_rows(tab).has("doc/*/manual.pdf 10 0")
  tab.click("Narrow to doc/*/manual.pdf")
  expect list_totals(tab) == "3,081 packages: 10 failing, 2,706 passing, 365 untested"
  expect tab.has_text(css(".files-note"), "differ in doc/*/index.html and doc/*/manual.pdf are")

  tab.click("Remove: doc/*/index.html")
  expect tab.texts(css(".totals .failing")) == ["100 failing"]
  tab.click("Clear")
  expect list_totals(tab) == whole_archive and tab.count(css(".files-note")) == 0
}

test "a file stays in the filter when a facet is added, and an unknown one is skipped" {
  tab = open_tab("/?list=file-nonsense.file-pdf_manual")
  tab.type("Narrow the list", "Sphinx")
  tab.press("enter")
  expect tab.address() == "/?list=sphinx.file-pdf_manual"
  expect list_totals(open_tab("/?list=file-nonsense")) == whole_archive
}

test "a row is chosen by keyboard and keeps the focus, and choosing it again adds no step" {
  tab = open_tab("/")
  tab.focus("Narrow to lib/*.so")
  for _ in 0..2 {
    tab.press("enter")
    expect tab.address() == "/?list=file-shared_library" and tab.is_focused("Narrow to lib/*.so")
  }

  tab.back()
  expect list_totals(tab) == whole_archive
}

test "a double click narrows to one file" {
  tab = open_tab("/")
  tab.double_click("Narrow to lib/*.so")
  expect tab.address() == "/?list=file-shared_library"
}
