import test_tabs { css, open_tab }

with test_tabs

test "the shortlist has the smallest failures for each cause, and can be copied" {
  tab = open_tab("/")
  tab.click("Set aside Sphinx")
  tab.click("Set aside")
  tab.click("Shortlist (6)")
  expect tab.texts(css(".errand h3")) == ["Build dates from Sphinx", "Still unexplained"]
  expect tab.texts(css(".errand .name"))[..3]
    == ["python-plumpath", "libmoonbrush", "python-wrenmesh"]
  expect tab.texts(css(".errand .size"))[3..] == ["127 lines", "158 lines", "164 lines"]

  tab.click("Copy as text")
  expect tab.copied() == """
    Build dates from Sphinx (245 failures with Sphinx)
    - python-plumpath, 112 lines
    - libmoonbrush, 182 lines
    - python-wrenmesh, 259 lines

    Still unexplained (684 failures with no suspected cause)
    - java-loamchart, 127 lines
    - node-fernclock, 158 lines
    - libcopperlink, 164 lines

    """

  tab.click("List Sphinx")
  expect tab.texts(css(".totals")) == ["312 packages: 245 failing, 38 passing, 29 untested"]
}

test "following the top lead each time ends at the shortlist" {
  set_time_limit(120s)
  tab = open_tab("/")
  while tab.count(css(".lead")) > 0 {
    tab.click(css(".lead .primary"))
    tab.click("Set aside")
  }

  tab.click("See the shortlist")
  expect tab.count(css(".errand")) == 10
  expect tab.texts(css(".summary")).last() == "83 failures with no suspected cause"
}
