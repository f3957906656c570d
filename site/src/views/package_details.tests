// A package's details, and taking it out of a cause and returning it there.
import test_tabs { css, open_tab }
import ../helpers {
  cause_figures, file_table_rows, open_a_jar, open_and_set_aside, picks, return_from_the_panel,
  set_aside_list, take_out_a_pick, taken_out_lists, unexplained_total, verdicts,
}

with test_tabs

test "a package shows its facets, its causes and how its builds differ" {
  set_time_limit(120s)
  tab = open_tab("/")
  for lead in ["Sphinx", "CMake + build path"] {
    tab.click("Set aside {lead}")
    tab.click("Set aside")
  }

  tab.click("List Sphinx")
  tab.click("libmoonbrush")
  expect tab.texts(css("dialog dd"))[..4]
    == ["CMake", "Doxygen + Sphinx", "build path + date stamp", "182 lines"]
  expect tab.texts(css("dialog dd div")) == ["Build dates from Sphinx", "Build paths from CMake"]
  expect tab.has_text(css("dialog"), "Last updated on") and tab.has_text(css("dialog"), "SONAME")
  expect tab.has_text(css("dialog"), "doc/libmoonbrush/index.html")
  expect tab.has_text(css("dialog"), "lib/libmoonbrush.so")
  tab.click("Close")
  expect tab.count(css("dialog")) == 0
}

const under_jars: List<Text> = ["Set aside under", "Jars", "Not this cause"]
const out_of_jars: List<Text> = ["Taken out of", "Jars", "Return it"]

test "a failure that's taken out leaves the picks, and is back in the list and the total" {
  set_time_limit(120s)
  tab = open_a_jar()
  expect verdicts(tab) == under_jars and unexplained_total(tab) == "837"
  expect cause_figures(tab) == ["Jars", "92 failing"]
  tab.click("Not this cause")
  expect verdicts(tab) == out_of_jars and unexplained_total(tab) == "838"
  expect cause_figures(tab) == ["Jars", "91 failing", "1 taken out"]
  tab.click("Close")
  expect tab.texts(css(".errand .name"))[..3]
    == ["java-loamchart", "java-hollycache", "java-marshstack"]

  tab.click("Explore")
  expect tab.texts(css(".totals")) == ["3,785 packages: 838 failing, 2,604 passing, 343 untested"]
  tab.visit("/?list=maven")
  expect tab.texts(css(".packages .name")) == ["java-ambertrace"]
  expect file_table_rows(tab) == ["share/*/build-info 1 1"]
}

test "the keyboard takes out and returns, which leaves what's saved as it was" {
  set_time_limit(120s)
  tab = open_a_jar()
  before = tab.stored(:local, "notebook")
  tab.press("tab")
  expect tab.is_focused("Not this cause")
  tab.press("enter")
  expect verdicts(tab) == out_of_jars and tab.is_focused("Return it")
  tab.press("space")
  expect verdicts(tab) == under_jars and tab.is_focused("Not this cause")
  expect tab.stored(:local, "notebook") == before

  tab.press("escape")
  for total in ["838", "837", "929"] {
    tab.click("Undo")
    expect unexplained_total(tab) == total
  }
}

test "a double click takes a package out once" {
  set_time_limit(120s)
  tab = open_a_jar()
  tab.double_click("Not this cause")
  expect verdicts(tab) == out_of_jars
}

test "a package is taken out of just the cause whose button is pressed" {
  set_time_limit(120s)
  tab = open_tab("/")
  set_aside_list(tab, "sphinx", "Dates")
  set_aside_list(tab, "cmake.build_path", "Paths")
  tab.click("List Sphinx")
  tab.click("libmoonbrush")
  tab.click(css(".verdict:has(.cause-0) button"))
  expect verdicts(tab)
    == ["Set aside under", "Paths", "Not this cause", "Taken out of", "Dates", "Return it"]
  expect unexplained_total(tab) == "528"
  expect cause_figures(tab) == ["Dates", "244 failing", "1 taken out", "Paths", "162 failing"]
  expect tab.is_focused("Return it")
  expect tab.has_text(css(".overlap"), "That’s 401 in all, since 5 failures are under")
}

test "a passing or an untested package has no button" {
  set_time_limit(120s)
  tab = open_and_set_aside("maven", "Jars")
  tab.click("List Maven")
  for name in ["java-foxbell", "java-mistnet"] {
    tab.type("Search this table", name)
    tab.click(name)
    expect verdicts(tab) == ["Set aside under", "Jars"]
    tab.click("Close")
  }
}

test "a taking out is shown and copied, lasts through a rename and a reload, and is in other tabs" {
  set_time_limit(180s)
  tab = open_and_set_aside("maven", "Jars")
  second = open_tab("/")
  take_out_a_pick(tab, "java-ambertrace")
  expect taken_out_lists(second) == ["1 taken out", "java-ambertrace"]
  tab.click("Copy as text")
  expect tab.copied()?.starts_with("Jars (91 failures with Maven; 1 taken out)\n") == true

  tab.click("Rename Jars")
  tab.type("Suspected cause", "Times")
  tab.click("Rename")
  tab.reload()
  for it in [tab, second] {
    expect unexplained_total(it) == "838"
    expect cause_figures(it) == ["Times", "91 failing", "1 taken out"]
    expect picks(it) == ["java-loamchart", "java-hollycache", "java-marshstack"]
    expect it.texts(css(".summary"))[0] == "91 failures with Maven; 1 taken out"
    expect taken_out_lists(it) == ["1 taken out", "java-ambertrace"]
  }
}

test "one click takes a package out of both of a cause's groups, until neither is left" {
  set_time_limit(180s)
  tab = open_tab("/")
  for slug in ["sphinx.date_stamp", "sphinx"] { set_aside_list(tab, slug, "Dates") }
  expect unexplained_total(tab) == "684" and cause_figures(tab) == ["Dates", "245 failing"]
  take_out_a_pick(tab, "python-wrenmesh")
  expect unexplained_total(tab) == "685"
  expect cause_figures(tab) == ["Dates", "244 failing", "1 taken out"]
  take_out_a_pick(tab, "python-plumpath")
  expect unexplained_total(tab) == "686"
  expect cause_figures(tab) == ["Dates", "243 failing", "2 taken out"]
  expect picks(tab) == ["libmoonbrush", "rookmesh", "python-larklink"]

  tab.click("Put back Sphinx from Dates")
  expect unexplained_total(tab) == "748"
  expect cause_figures(tab) == ["Dates", "181 failing", "1 taken out"]
  expect taken_out_lists(tab) == ["1 taken out", "python-wrenmesh"]
  tab.click("Undo")
  expect unexplained_total(tab) == "686"
  expect cause_figures(tab) == ["Dates", "243 failing", "2 taken out"]
  expect taken_out_lists(tab) == ["2 taken out", "python-plumpath", "python-wrenmesh"]
}

test "a cause with every failure taken out stays on the panel, and leaves the shortlist" {
  set_time_limit(240s)
  tab = open_tab("/")
  set_aside_list(tab, "jam", "User names")
  expect unexplained_total(tab) == "923"
  for name in ["cedarflow", "plumscope", "flintwave", "fenbox", "wrenbrush", "flintgate"] {
    take_out_a_pick(tab, name)
  }

  expect unexplained_total(tab) == "929"
  expect cause_figures(tab) == ["User names", "0 failing", "6 taken out"]
  expect taken_out_lists(tab)
    == ["6 taken out", "cedarflow", "fenbox", "flintgate", "flintwave", "plumscope", "wrenbrush"]
  expect tab.texts(css(".errand h3")) == ["Still unexplained"]
  return_from_the_panel(tab, "fenbox")
  expect unexplained_total(tab) == "928" and picks(tab) == ["fenbox"]
}

test "a failure that's taken out no longer counts as one that would pass" {
  set_time_limit(120s)
  tab = open_tab("/")
  set_aside_list(tab, "pdftex", "IDs", file: "doc/*/manual.pdf")
  take_out_a_pick(tab, "node-fernclock")
  expect tab.texts(css(".summary"))[0]
    == "99 failures with pdfTeX + doc/*/manual.pdf; 70 would pass; 1 taken out"
  expect tab.texts(css(".all-fixed strong, .would-pass")) == ["70", "70 would pass"]
  expect picks(tab)[..2] == ["dawnglass", "libotterdeck"]
}

test "the focus isn't lost when the name that opened the details has gone" {
  set_time_limit(120s)
  tab = open_and_set_aside("maven", "Jars")
  take_out_a_pick(tab, "java-ambertrace")
  expect tab.is_focused(css("[role=tabpanel]"))
  return_from_the_panel(tab, "java-ambertrace")
  expect tab.is_focused(css(".causes"))

  tab.click("Undo")
  tab.visit("/?list=maven")
  tab.click(css(".packages .name"))
  tab.click("Return it")
  tab.press("escape")
  expect tab.count(css(".packages .name")) == 0 and tab.count(css("main :focus")) == 1
}
