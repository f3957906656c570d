// How many would pass, and where the focus goes. The rest of the panel is tested in notes.tests.
import json
import test_tabs { css, open_tab }
import ../helpers {
  cause_figures, choose_file, file_table_rows, open_with_saved, set_aside_lead, set_aside_list,
  unexplained_total, would_pass_total,
}

with test_tabs

test "a failure that needs two fixes counts for neither cause, but does for them together" {
  tab = open_tab("/")
  for (lead, path, name) in [
    ("Sphinx", "doc/*/index.html", "Dates"), ("pdfTeX", "doc/*/manual.pdf", "IDs"),
  ] {
    set_aside_lead(tab, lead, name, file: path)
  }

  expect cause_figures(tab)
    == ["Dates", "242 failing", "211 would pass", "IDs", "100 failing", "71 would pass"]
  expect unexplained_total(tab) == "597" and would_pass_total(tab) == "290"
  expect tab.texts(css(".all-fixed")) == ["290 would pass if every cause were fixed"]
  expect tab.has_text(css(".overlap"), "since 10 failures are under more than one cause")
  tab.click("Undo")
  expect unexplained_total(tab) == "687" and would_pass_total(tab) == "211"
}

test "a failure that either of two causes would mend counts for each, and once in all" {
  tab = open_tab("/")
  set_aside_list(tab, "sphinx", "Dates", file: "doc/*/index.html")
  set_aside_list(tab, "sphinx.date_stamp", "Stamps", file: "doc/*/index.html")
  expect cause_figures(tab)[3..] == ["Stamps", "180 failing", "157 would pass"]
  expect unexplained_total(tab) == "687" and would_pass_total(tab) == "211"
  tab.click("Put back Sphinx + doc/*/index.html from Dates")
  expect unexplained_total(tab) == "749" and would_pass_total(tab) == "157"
}

test "the filter's files go with a lead or a list, and count toward what would pass" {
  tab = open_tab("/?list=file-shared_library")
  tab.click("Set aside CMake + build path")
  tab.click("Set aside")
  expect unexplained_total(tab) == "769" and would_pass_total(tab) == "139"
  tab.click("Undo")

  tab.click("Clear")
  for target in [
    "Narrow to doc/*/index.html",
    "Narrow to doc/*/manual.pdf",
    "Set aside this list",
    "Set aside",
  ] {
    tab.click(target)
  }

  expect unexplained_total(tab) == "919" and would_pass_total(tab) == "8"
  expect cause_figures(tab)[1..] == ["10 failing", "8 would pass"]
}

test "the failures that no lead explains can be set aside by their two files" {
  set_time_limit(240s)
  tab = open_tab("/")
  for slug in [
    "sphinx", "cmake.build_path", "maven.file_times", "pdftex", "make.ar", "go.host_name",
    "gettext.help2man", "bindgen", "jam",
  ] {
    set_aside_list(tab, slug, slug)
  }

  expect unexplained_total(tab) == "83" and would_pass_total(tab) is none
  expect not tab.has_text(css("body"), "would pass")
  expect file_table_rows(tab) == ["share/*/defaults 45 44", "share/*/build-info 39 38"]
  for target in ["Narrow to share/*/defaults", "Set aside this list", "Set aside"] {
    tab.click(target)
  }

  expect unexplained_total(tab) == "38" and would_pass_total(tab) == "48"
  expect cause_figures(tab)[18..] == ["Something", "66 failing", "48 would pass"]
  for target in ["Narrow to share/*/build-info", "Set aside this list", "Set aside"] {
    tab.click(target)
  }

  expect unexplained_total(tab) == "0" and would_pass_total(tab) == "90"
  expect cause_figures(tab)[21..] == ["Something 2", "58 failing", "41 would pass"]
}

test "groups that differ only in a file are kept, and put back, apart" {
  tab = open_tab("/")
  set_aside_list(tab, "pdftex", "IDs", file: "doc/*/manual.pdf")
  set_aside_list(tab, "pdftex", "IDs")
  expect tab.texts(css(".cause .group")) == ["pdfTeX + doc/*/manual.pdf", "pdfTeX"]
  expect cause_figures(tab) == ["IDs", "112 failing", "71 would pass"]
  expect unexplained_total(tab) == "817" and would_pass_total(tab) == "71"
  tab.click("Put back pdfTeX + doc/*/manual.pdf from IDs")
  expect cause_figures(tab) == ["IDs", "112 failing"]
  expect unexplained_total(tab) == "817" and would_pass_total(tab) is none
}

test "a group keeps its file through another tab, a rename and a reload" {
  set_time_limit(120s)
  (first, second) = (open_tab("/"), open_tab("/"))
  second.click("Set aside pdfTeX")
  choose_file(second, "doc/*/manual.pdf")
  set_aside_list(first, "sphinx", "Dates", file: "doc/*/index.html")
  expect second.is_visible("687 → 597")
  second.click("Set aside")
  second.click("Rename Dates")
  second.type("Suspected cause", "Pages")
  second.click("Rename")
  second.reload()
  for tab in [first, second] {
    expect cause_figures(tab) == [
      "Pages",
      "242 failing",
      "211 would pass",
      "Random IDs from pdfTeX",
      "100 failing",
      "71 would pass",
    ]
    expect unexplained_total(tab) == "597" and would_pass_total(tab) == "290"
  }
}

test "the help tells unexplained from would pass" {
  tab = open_tab("/")
  tab.click("How scores work")
  expect tab.has_text(css("dialog"), "Unexplained failures are under no cause.")
  expect tab.has_text(
    css("dialog"),
    "would pass only if every file that differs in it is accounted for",
  )
}

test "pressing Enter twice on Put back removes one cause" {
  set_time_limit(120s)
  tab = open_tab("/")
  set_aside_list(tab, "maven", "Jars")
  set_aside_list(tab, "sphinx", "Dates")
  expect unexplained_total(tab) == "592" and would_pass_total(tab) is none
  tab.focus("Put back Maven from Jars")
  for key in ["enter", "enter", "space"] { tab.press(key) }
  expect cause_figures(tab) == ["Dates", "245 failing"]
  expect unexplained_total(tab) == "684" and would_pass_total(tab) is none
  tab.click("Undo")
  expect unexplained_total(tab) == "592" and would_pass_total(tab) is none
}

test "whichever group goes, and however, the focus is left in the panel where a key does nothing" {
  set_time_limit(240s)
  entries = [("maven", "Jars"), ("gzip", "Jars"), ("jam", "Users"), ("sphinx", "Dates")]
  var notebook = Notebook {}
  for (slug, name) in entries { notebook.set_aside(Group.from_slug(slug), name) }
  tab = open_with_saved("/?list=jam", notebook.causes)

  (slug, name) = entries[each(0..4)]
  group = Group.from_slug(slug)
  tab.focus("Put back {group.label()} from {name}")
  notebook.put_back(group, name, [])
  match each("key", "click", "another tab") {
    "key" => tab.press("space")
    "click" => tab.click("Put back {group.label()} from {name}")
    else => tab.store(:local, "notebook", json.encode(notebook))
  }

  for key in ["enter", "space"] {
    tab.press(key)
    expect tab.stored(:local, "notebook") == json.encode(notebook)
    expect tab.is_focused(css(".causes")) and tab.count(css("dialog")) == 0
  }
}

test "putting back doesn't scroll a long panel" {
  set_time_limit(120s)
  var notebook = Notebook {}
  for number in 0..20 { notebook.set_aside(Group.having([:jam]), "Cause {number}") }
  tab = open_with_saved("/?list=jam", notebook.causes)
  before = tab.bounding_box(css(".causes header"))
  tab.click("Put back Jam from Cause 0")
  expect tab.count(css(".cause")) == 19 and tab.bounding_box(css(".causes header")) == before
}
