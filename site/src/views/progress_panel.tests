// How many would pass, and where the focus goes. The rest of the panel is tested in notes.tests.
import json
import test_tabs { BrowserTab, css, open_tab }
import ../helpers { choose_file, file_table_rows, open_with_saved, set_aside_lead, set_aside_list }

with test_tabs

// The unexplained total, and then how many would pass if every cause were fixed, if that's shown.
fn overall(tab: BrowserTab) -> List<Text> {
  tab.texts(css(".unexplained strong, .all-fixed strong"))
}

fn causes(tab: BrowserTab) -> List<Text> { tab.texts(css(".cause :is(h3, .count, .would-pass)")) }

test "a failure that needs two fixes counts for neither cause, but does for them together" {
  tab = open_tab("/")
  for (lead, path, name) in [
    ("Sphinx", "doc/*/index.html", "Dates"), ("pdfTeX", "doc/*/manual.pdf", "IDs"),
  ] {
    set_aside_lead(tab, lead, name, file: path)
  }

  expect causes(tab)
    == ["Dates", "242 failing", "211 would pass", "IDs", "100 failing", "71 would pass"]
  expect overall(tab) == ["597", "290"]
  expect tab.texts(css(".all-fixed")) == ["290 would pass if every cause were fixed"]
  expect tab.has_text(css(".overlap"), "since 10 failures are under more than one cause")
  tab.click("Undo")
  expect overall(tab) == ["687", "211"]
}

test "a failure that either of two causes would mend counts for each, and once in all" {
  tab = open_tab("/")
  set_aside_list(tab, "sphinx", "Dates", file: "doc/*/index.html")
  set_aside_list(tab, "sphinx.date_stamp", "Stamps", file: "doc/*/index.html")
  expect causes(tab)[3..] == ["Stamps", "180 failing", "157 would pass"]
  expect overall(tab) == ["687", "211"]
  tab.click("Put back Sphinx + doc/*/index.html from Dates")
  expect overall(tab) == ["749", "157"]
}

test "the filter's files go with a lead or a list, and count toward what would pass" {
  tab = open_tab("/?list=file-shared_library")
  tab.click("Set aside CMake + build path")
  tab.click("Set aside")
  expect overall(tab) == ["769", "139"]
  tab.click("Undo")

  tab.click("Clear")
  for target in [
    "Narrow to doc/*/index.html",
    "Narrow to doc/*/manual.pdf",
    "Set aside this list",
    "Set aside",
  ] {
    tab.click(target)
  }

  expect overall(tab) == ["919", "8"] and causes(tab)[1..] == ["10 failing", "8 would pass"]
}

test "the failures that no lead explains can be set aside by their two files" {
  set_time_limit(240s)
  tab = open_tab("/")
  for slug in [
    "sphinx", "cmake.build_path", "maven.file_times", "pdftex", "make.ar", "go.host_name",
    "gettext.help2man", "bindgen", "jam",
  ] {
    set_aside_list(tab, slug, slug)
  }

  expect overall(tab) == ["83"] and not tab.has_text(css("body"), "would pass")
  expect file_table_rows(tab) == ["share/*/defaults 45 44", "share/*/build-info 39 38"]
  for target in ["Narrow to share/*/defaults", "Set aside this list", "Set aside"] {
    tab.click(target)
  }

  expect overall(tab) == ["38", "48"]
  expect causes(tab)[18..] == ["Something", "66 failing", "48 would pass"]
  for target in ["Narrow to share/*/build-info", "Set aside this list", "Set aside"] {
    tab.click(target)
  }

  expect overall(tab) == ["0", "90"]
  expect causes(tab)[21..] == ["Something 2", "58 failing", "41 would pass"]
}

test "groups that differ only in a file are kept, and put back, apart" {
  tab = open_tab("/")
  set_aside_list(tab, "pdftex", "IDs", file: "doc/*/manual.pdf")
  set_aside_list(tab, "pdftex", "IDs")
  expect tab.texts(css(".cause .group")) == ["pdfTeX + doc/*/manual.pdf", "pdfTeX"]
  expect causes(tab) == ["IDs", "112 failing", "71 would pass"] and overall(tab) == ["817", "71"]
  tab.click("Put back pdfTeX + doc/*/manual.pdf from IDs")
  expect causes(tab) == ["IDs", "112 failing"] and overall(tab) == ["817"]
}

test "a group keeps its file through another tab, a rename and a reload" {
  set_time_limit(120s)
  (first, second) = (open_tab("/"), open_tab("/"))
  second.click("Set aside pdfTeX")
  choose_file(second, "doc/*/manual.pdf")
  set_aside_list(first, "sphinx", "Dates", file: "doc/*/index.html")
  expect second.is_visible("687 → 597")
  second.click("Set aside")
  second.click("Rename Dates")
  second.type("Suspected cause", "Pages")
  second.click("Rename")
  second.reload()
  for tab in [first, second] {
    expect causes(tab) == [
      "Pages",
      "242 failing",
      "211 would pass",
      "Random IDs from pdfTeX",
      "100 failing",
      "71 would pass",
    ]
    expect overall(tab) == ["597", "290"]
  }
}

test "the help tells unexplained from would pass" {
  tab = open_tab("/")
  tab.click("How scores work")
  expect tab.has_text(css("dialog"), "Unexplained failures are under no cause.")
  expect tab.has_text(
    css("dialog"),
    "would pass only if every file that differs in it is accounted for",
  )
}

test "pressing Enter twice on Put back removes one cause" {
  set_time_limit(120s)
  tab = open_tab("/")
  set_aside_list(tab, "maven", "Jars")
  set_aside_list(tab, "sphinx", "Dates")
  expect overall(tab) == ["592"]
  tab.focus("Put back Maven from Jars")
  for key in ["enter", "enter", "space"] { tab.press(key) }
  expect causes(tab) == ["Dates", "245 failing"] and overall(tab) == ["684"]
  tab.click("Undo")
  expect overall(tab) == ["592"]
}

test "whichever group goes, and however, the focus is left in the panel where a key does nothing" {
  set_time_limit(240s)
  entries = [("maven", "Jars"), ("gzip", "Jars"), ("jam", "Users"), ("sphinx", "Dates")]
  var notebook = Notebook {}
  for (slug, name) in entries { notebook.set_aside(Group.from_slug(slug), name) }
  tab = open_with_saved("/?list=jam", notebook.causes)

  (slug, name) = entries[each(0..4)]
  group = Group.from_slug(slug)
  tab.focus("Put back {group.label()} from {name}")
  notebook.put_back(group, name, [])
  match each("key", "click", "another tab") {
    "key" => tab.press("space")
    "click" => tab.click("Put back {group.label()} from {name}")
    else => tab.store(:local, "notebook", json.encode(notebook))
  }

  for key in ["enter", "space"] {
    tab.press(key)
    expect tab.stored(:local, "notebook") == json.encode(notebook)
    expect tab.is_focused(css(".causes")) and tab.count(css("dialog")) == 0
  }
}

test "putting back doesn't scroll a long panel" {
  set_time_limit(120s)
  var notebook = Notebook {}
  for number in 0..20 { notebook.set_aside(Group.having([:jam]), "Cause {number}") }
  tab = open_with_saved("/?list=jam", notebook.causes)
  before = tab.bounding_box(css(".causes header"))
  tab.click("Put back Jam from Cause 0")
  expect tab.count(css(".cause")) == 19 and tab.bounding_box(css(".causes header")) == before
}
