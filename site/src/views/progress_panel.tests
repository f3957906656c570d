// The panel's figures, the names that are taken out, and putting back.
import json
import test_tabs { BrowserTab, css, open_tab }
import ../archive/archive
import ../helpers {
  cause, cause_figures, cause_names, choose_file, file_table_rows, open_and_set_aside,
  open_with_saved, picks, return_from_the_panel, set_aside_lead, set_aside_list, take_out_a_pick,
  taken_out_lists, unexplained_total, would_pass_total,
}

with test_tabs

// The unexplained total

// Sphinx has 245 failures, and CMake with a build path has 162. Six packages are in both.
test "a package under two causes is subtracted once" {
  tab = open_tab("/")
  set_aside_lead(tab, "Sphinx", "Dates")
  tab.click("Set aside CMake + build path")
  expect tab.is_visible("684 → 528")
  expect tab.has_text(css(".detail"), ", 162 fail. Of those, 6 are set aside already")
  tab.click("Set aside")
  expect unexplained_total(tab) == "528"
  expect tab.texts(css(".cause .count")) == ["245 failing", "162 failing"]
  expect tab.has_text(css(".overlap"), "That’s 401 in all, since 6 failures are under")

  tab.click("Put back Sphinx from Dates")
  expect unexplained_total(tab) == "767"
  tab.click("Undo")
  expect unexplained_total(tab) == "528"
}

// libmoonbrush is one of the failures that have Sphinx, CMake and Doxygen.
test "the panel counts all of a cause's groups, and the failures under three causes" {
  set_time_limit(120s)
  tab = open_tab("/")
  for (facet, cause) in [("sphinx", "A"), ("pdftex", "A"), ("doxygen", "B"), ("cmake", "C")] {
    set_aside_list(tab, facet, cause)
  }

  under = archive.made_up_packages().filter(it => it.outcome == :failing).map(it => [
    it.facets.has(:sphinx) or it.facets.has(:pdftex),
    it.facets.has(:doxygen),
    it.facets.has(:cmake),
  ])
  expect under.has([true, true, true])
  expect tab.texts(css(".cause .count"))
    == [0, 1, 2].map(at => "{under.count(it => it[at])} failing")
  explained = under.count(it => it.has(true))
  shared = under.count(it => it.count(is_under => is_under) >= 2)
  expect tab.has_text(
    css(".overlap"),
    "That’s {explained} in all, since {shared} failures are under",
  )
  expect unexplained_total(tab) == "{929 - explained}"
}

// How many would pass

test "a failure that needs two fixes counts for neither cause, but does for them together" {
  tab = open_tab("/")
  for (lead, path, name) in [
    ("Sphinx", "doc/*/index.html", "Dates"), ("pdfTeX", "doc/*/manual.pdf", "IDs"),
  ] {
    set_aside_lead(tab, lead, name, file: path)
  }

  expect cause_figures(tab)
    == ["Dates", "242 failing", "211 would pass", "IDs", "100 failing", "71 would pass"]
  expect unexplained_total(tab) == "597" and would_pass_total(tab) == "290"
  expect tab.texts(css(".all-fixed")) == ["290 would pass if every cause were fixed"]
  expect tab.has_text(css(".overlap"), "since 10 failures are under more than one cause")
  tab.click("Undo")
  expect unexplained_total(tab) == "687" and would_pass_total(tab) == "211"
}

test "a failure that would pass with either of two causes counts for each, and once in all" {
  tab = open_tab("/")
  set_aside_list(tab, "sphinx", "Dates", file: "doc/*/index.html")
  set_aside_list(tab, "sphinx.date_stamp", "Stamps", file: "doc/*/index.html")
  expect cause_figures(tab)[3..] == ["Stamps", "180 failing", "157 would pass"]
  expect unexplained_total(tab) == "687" and would_pass_total(tab) == "211"
  tab.click("Put back Sphinx + doc/*/index.html from Dates")
  expect unexplained_total(tab) == "749" and would_pass_total(tab) == "157"
}

test "the filter's files go with a lead or a list, and count toward what would pass" {
  tab = open_tab("/?list=file-shared_library")
  tab.click("Set aside CMake + build path")
  tab.click("Set aside")
  expect unexplained_total(tab) == "769" and would_pass_total(tab) == "139"
  tab.click("Undo")

  tab.click("Clear")
  for target in [
    "Narrow to doc/*/index.html",
    "Narrow to doc/*/manual.pdf",
    "Set aside this list",
    "Set aside",
  ] {
    tab.click(target)
  }

  expect unexplained_total(tab) == "919" and would_pass_total(tab) == "8"
  expect cause_figures(tab)[1..] == ["10 failing", "8 would pass"]
}

test "the failures that no lead explains can be set aside by their two files" {
  set_time_limit(240s)
  tab = open_tab("/")
  for slug in [
    "sphinx", "cmake.build_path", "maven.file_times", "pdftex", "make.ar", "go.host_name",
    "gettext.help2man", "bindgen", "jam",
  ] {
    set_aside_list(tab, slug, slug)
  }

  expect unexplained_total(tab) == "83" and would_pass_total(tab) is none
  expect not tab.has_text(css("body"), "would pass")
  expect file_table_rows(tab) == ["share/*/defaults 45 44", "share/*/build-info 39 38"]
  for target in ["Narrow to share/*/defaults", "Set aside this list", "Set aside"] {
    tab.click(target)
  }

  expect unexplained_total(tab) == "38" and would_pass_total(tab) == "48"
  expect cause_figures(tab)[18..] == ["Something", "66 failing", "48 would pass"]
  for target in ["Narrow to share/*/build-info", "Set aside this list", "Set aside"] {
    tab.click(target)
  }

  expect unexplained_total(tab) == "0" and would_pass_total(tab) == "90"
  expect cause_figures(tab)[21..] == ["Something 2", "58 failing", "41 would pass"]
}

test "a group keeps its file through another tab, a rename and a reload" {
  set_time_limit(120s)
  (first, second) = (open_tab("/"), open_tab("/"))
  second.click("Set aside pdfTeX")
  choose_file(second, "doc/*/manual.pdf")
  set_aside_list(first, "sphinx", "Dates", file: "doc/*/index.html")
  expect second.is_visible("687 → 597")
  second.click("Set aside")
  second.click("Rename Dates")
  second.type("Suspected cause", "Pages")
  second.click("Rename")
  second.reload()
  for tab in [first, second] {
    expect cause_figures(tab) == [
      "Pages",
      "242 failing",
      "211 would pass",
      "Random IDs from pdfTeX",
      "100 failing",
      "71 would pass",
    ]
    expect unexplained_total(tab) == "597" and would_pass_total(tab) == "290"
  }
}

// The names that are taken out

test "the names go from A to Z, and Undo returns the one that was taken out last" {
  set_time_limit(120s)
  tab = open_and_set_aside("maven", "Jars")
  for name in ["java-loamchart", "java-ambertrace"] { take_out_a_pick(tab, name) }
  expect unexplained_total(tab) == "839"
  expect cause_figures(tab) == ["Jars", "90 failing", "2 taken out"]
  expect taken_out_lists(tab) == ["2 taken out", "java-ambertrace", "java-loamchart"]
  expect picks(tab) == ["java-hollycache", "java-marshstack", "java-maplebell"]
  expect picks(tab, nth: 2) == ["python-plumpath", "java-loamchart", "node-fernclock"]
  tab.click("Undo")
  expect unexplained_total(tab) == "838"
    and taken_out_lists(tab) == ["1 taken out", "java-loamchart"]
}

test "a name on the panel opens its package, and returning that leaves no trace" {
  set_time_limit(120s)
  tab = open_and_set_aside("maven", "Jars")
  take_out_a_pick(tab, "java-ambertrace")
  expect tab.has_text(css("body"), "taken out")
  return_from_the_panel(tab, "java-ambertrace")
  expect unexplained_total(tab) == "837"
  expect cause_figures(tab) == ["Jars", "92 failing"]
  expect not tab.has_text(css("body"), "taken out")
  expect picks(tab).has("java-ambertrace")
  tab.click("Undo")
  expect unexplained_total(tab) == "838"
  expect cause_figures(tab) == ["Jars", "91 failing", "1 taken out"]
}

test "ten names are shown, and an eleventh folds them" {
  set_time_limit(120s)
  ten: List<Text> = [
    "java-ambermap", "java-ambertrace", "java-ashlatch", "java-aspengauge", "java-blackdial",
    "java-blackline", "java-blackwheel", "java-bluegate", "java-brambridge", "java-bramkit",
  ]

  tab = open_with_saved("/", [cause("Jars", 0, ["maven"], ten)])
  expect taken_out_lists(tab)[1..] == ten and unexplained_total(tab) == "847"
  expect cause_figures(tab) == ["Jars", "82 failing", "10 taken out"]
  expect picks(tab).first() == "java-loamchart"
  take_out_a_pick(tab, "java-loamchart")
  expect taken_out_lists(tab) == ["11 taken out"] and unexplained_total(tab) == "848"
  expect cause_figures(tab) == ["Jars", "81 failing", "11 taken out"]
}

test "a long list of names is folded, and fits a phone once it's opened" {
  set_time_limit(120s)
  jars = Group.having([:maven])
  failures = jars.members(archive.made_up_packages()).filter(it => it.is_failing())
  names = failures[..12].map(it => it.name)
  cause = Cause { name: "jar".repeat(30), color: 0, groups: [jars], taken_out: names }
  tab = open_tab("/")
  tab.resize(320, 740)
  tab.store(:local, "notebook", json.encode(Notebook { causes: [cause] }))
  expect taken_out_lists(tab) == ["12 taken out"]
  tab.press_in(css(".taken-out summary"), "enter")
  expect taken_out_lists(tab)[1..] == names.sorted()
  tab.click(css(".taken-out .name", text: names[0]))
  for box in ["html", ".causes", "dialog"] { expect not tab.overflows_horizontally(css(box)) }

  // It stays open while she works through it.
  tab.click("Return it")
  tab.click("Close")
  expect taken_out_lists(tab)[1..] == names[1..].sorted()
}

// Putting back a group

test "putting back one of a cause's two groups leaves the other set aside" {
  tab = open_tab("/")
  set_aside_lead(tab, "Sphinx", "Manuals")
  set_aside_lead(tab, "pdfTeX", "Manuals")
  tab.click("Put back pdfTeX from Manuals")
  expect tab.texts(css(".cause .group")) == ["Sphinx"]
  expect unexplained_total(tab) == "684"
}

test "groups that differ only in a file are kept, and put back, apart" {
  tab = open_tab("/")
  set_aside_list(tab, "pdftex", "IDs", file: "doc/*/manual.pdf")
  set_aside_list(tab, "pdftex", "IDs")
  expect tab.texts(css(".cause .group")) == ["pdfTeX + doc/*/manual.pdf", "pdfTeX"]
  expect cause_figures(tab) == ["IDs", "112 failing", "71 would pass"]
  expect unexplained_total(tab) == "817" and would_pass_total(tab) == "71"
  tab.click("Put back pdfTeX + doc/*/manual.pdf from IDs")
  expect cause_figures(tab) == ["IDs", "112 failing"]
  expect unexplained_total(tab) == "817" and would_pass_total(tab) is none
}

test "a cause that's put back and set aside again has nothing taken out" {
  set_time_limit(120s)
  tab = open_and_set_aside("maven", "Jars")
  take_out_a_pick(tab, "java-ambertrace")
  tab.click("Put back Maven from Jars")
  expect unexplained_total(tab) == "929" and cause_figures(tab) == []
  set_aside_list(tab, "maven", "Jars")
  expect unexplained_total(tab) == "837"
  expect cause_figures(tab) == ["Jars", "92 failing"]
  expect taken_out_lists(tab) == []
}

test "a double click on Put back removes one cause" {
  set_time_limit(120s)
  tab = open_and_set_aside("maven", "Jars")
  set_aside_lead(tab, "Sphinx", "Dates")
  tab.double_click("Put back Maven from Jars")
  expect cause_names(tab) == ["Dates"] and unexplained_total(tab) == "684"
}

test "pressing Enter twice on Put back removes one cause" {
  set_time_limit(120s)
  tab = open_tab("/")
  set_aside_list(tab, "maven", "Jars")
  set_aside_list(tab, "sphinx", "Dates")
  expect unexplained_total(tab) == "592" and would_pass_total(tab) is none
  tab.focus("Put back Maven from Jars")
  for key in ["enter", "enter", "space"] { tab.press(key) }
  expect cause_figures(tab) == ["Dates", "245 failing"]
  expect unexplained_total(tab) == "684" and would_pass_total(tab) is none
  tab.click("Undo")
  expect unexplained_total(tab) == "592" and would_pass_total(tab) is none
}

test "whichever group goes, and however, the focus is left in the panel where a key does nothing" {
  set_time_limit(240s)
  entries = [("maven", "Jars"), ("gzip", "Jars"), ("jam", "Users"), ("sphinx", "Dates")]
  var notebook = Notebook {}
  for (slug, name) in entries { notebook.set_aside(Group.from_slug(slug), name) }
  tab = open_with_saved("/?list=jam", notebook.causes)

  (slug, name) = entries[each(0..4)]
  group = Group.from_slug(slug)
  tab.focus("Put back {group.label()} from {name}")
  notebook.put_back(group, notebook.cause_named(name) else panic("no such cause"), [])
  match each("key", "click", "another tab") {
    "key" => tab.press("space")
    "click" => tab.click("Put back {group.label()} from {name}")
    else => tab.store(:local, "notebook", json.encode(notebook))
  }

  for key in ["enter", "space"] {
    tab.press(key)
    expect tab.stored(:local, "notebook") == json.encode(notebook)
    expect tab.is_focused(css(".causes")) and tab.count(css("dialog")) == 0
  }
}

test "putting back doesn't scroll a long panel" {
  set_time_limit(120s)
  var notebook = Notebook {}
  for number in 0..20 { notebook.set_aside(Group.having([:jam]), "Cause {number}") }
  tab = open_with_saved("/?list=jam", notebook.causes)
  before = tab.bounding_box(css(".causes header"))
  tab.click("Put back Jam from Cause 0")
  expect tab.count(css(".cause")) == 19 and tab.bounding_box(css(".causes header")) == before
}

// Putting everything back

test "starting over puts everything back, and can be undone" {
  tab = open_tab("/")
  set_aside_lead(tab, "Sphinx", "Dates")
  tab.click("Put everything back")
  expect tab.has_text(css("dialog"), "This removes 1 cause.")
  tab.click("Put all back")
  expect unexplained_total(tab) == "929"
  tab.click("Undo")
  expect unexplained_total(tab) == "684"
}

fn open_with_two_suggested_causes() -> BrowserTab {
  tab = open_tab("/")
  for lead in ["Sphinx + date stamp", "CMake + build path"] {
    tab.click("Set aside {lead}")
    tab.click("Set aside")
  }

  expect unexplained_total(tab) == "589"
  tab
}

test "putting everything back asks first, and declining leaves the causes and Undo as they were" {
  set_time_limit(120s)
  tab = open_with_two_suggested_causes()
  before = tab.stored(:local, "notebook")
  tab.click("Put everything back")
  expect tab.has_text(css("dialog"), "This removes 2 causes.") and tab.is_focused("Cancel")
  expect tab.stored(:local, "notebook") == before

  tab.press(each("enter", "escape"))
  expect tab.count(css("dialog")) == 0 and unexplained_total(tab) == "589"
  expect tab.stored(:local, "notebook") == before and tab.is_focused("Put everything back")
  tab.click("Undo")
  expect unexplained_total(tab) == "747"
  expect tab.texts(css(".cause .group")) == ["Sphinx + date stamp"]
}

test "confirming puts back every cause, and one Undo brings them all back" {
  set_time_limit(120s)
  tab = open_with_two_suggested_causes()
  for _ in 0..2 {
    tab.click("Put everything back")
    tab.click("Put all back")
    expect unexplained_total(tab) == "929" and tab.count(css(".cause")) == 0
    expect tab.is_focused(css(".causes"))
    tab.click("Undo")
    expect unexplained_total(tab) == "589" and tab.count(css(".cause")) == 2
    expect tab.count(css("dialog")) == 0
  }
}
