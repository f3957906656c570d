import test_tabs { css, open_tab }
import ../helpers { picks, set_aside_list }

with test_tabs

test "the shortlist has the smallest failures for each cause, and can be copied" {
  tab = open_tab("/")
  tab.click("Set aside Sphinx")
  tab.click("Set aside")
  tab.click("Shortlist (6)")
  expect tab.texts(css(".errand h3")) == ["Build dates from Sphinx", "Still unexplained"]
  expect tab.texts(css(".errand .name"))[..3]
    == ["python-plumpath", "libmoonbrush", "python-wrenmesh"]
  expect tab.texts(css(".errand .size"))[3..] == ["127 lines", "158 lines", "164 lines"]

  tab.click("Copy as text")
  expect tab.copied() == """
    Build dates from Sphinx (245 failures with Sphinx)
    - python-plumpath, 112 lines
    - libmoonbrush, 182 lines
    - python-wrenmesh, 259 lines

    Still unexplained (684 failures with no suspected cause)
    - java-loamchart, 127 lines
    - node-fernclock, 158 lines
    - libcopperlink, 164 lines

    """

  tab.click("List Sphinx")
  expect tab.texts(css(".totals")) == ["312 packages: 245 failing, 38 passing, 29 untested"]
}

test "following the top lead each time ends at the shortlist" {
  set_time_limit(120s)
  tab = open_tab("/")
  while tab.count(css(".lead")) > 0 {
    tab.click(css(".lead .primary"))
    tab.click("Set aside")
  }

  tab.click("See the shortlist")
  expect tab.count(css(".errand")) == 10
  expect tab.texts(css(".summary")).last() == "83 failures with no suspected cause"
}

test "a cause that names a file shows and copies how many would pass, and picks from those" {
  tab = open_tab("/")
  set_aside_list(tab, "pdftex", "IDs", file: "doc/*/manual.pdf")
  for _ in 0..2 {
    expect picks(tab) == ["node-fernclock", "dawnglass", "libotterdeck"]
    expect tab.texts(css(".summary")) == [
      "100 failures with pdfTeX + doc/*/manual.pdf; 71 would pass",
      "829 failures with no suspected cause",
    ]
    tab.reload()
  }

  tab.click("Copy as text")
  expect tab.copied()?.starts_with(
    "IDs (100 failures with pdfTeX + doc/*/manual.pdf; 71 would pass)\n- node-fernclock, 158 lines\n"
  ) == true
}

test "the picks that would pass may be under another cause too" {
  tab = open_tab("/")
  set_aside_list(tab, "sphinx", "Dates", file: "doc/*/index.html")
  set_aside_list(tab, "sphinx.date_stamp", "Stamps", file: "doc/*/index.html")
  expect picks(tab, nth: 2) == ["python-wrenmesh", "rookmesh", "python-mintcraft"]
}

test "a group of two files picks failures that differ in no third" {
  tab = open_tab("/")
  set_aside_list(tab, "file-html_index.file-pdf_manual", "Manuals")
  expect picks(tab) == ["python-duskbridge", "slateforge", "python-silverstack"]
}

test "a cause picks as it used to once its file is put back" {
  tab = open_tab("/")
  set_aside_list(tab, "pdftex", "IDs", file: "doc/*/manual.pdf")
  set_aside_list(tab, "pdftex", "IDs")
  tab.click("Put back pdfTeX + doc/*/manual.pdf from IDs")
  expect picks(tab) == ["node-fernclock", "dawnglass", "golang-silvertail"]
  expect tab.texts(css(".summary")).first() == "112 failures with pdfTeX"
}

test "the shortlist is of the whole archive, and leaves the filter as it was" {
  tab = open_tab("/?list=jam")
  tab.click("Shortlist (3)")
  expect tab.texts(css(".errand .name")) == ["python-plumpath", "java-loamchart", "node-fernclock"]
  tab.click("Explore")
  expect tab.texts(css(".totals .failing")) == ["6 failing"]
}
