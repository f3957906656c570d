import test_tabs { css, open_tab }

with test_tabs

test "the table starts with the smallest failures, and follows the list" {
  tab = open_tab("/")
  expect tab.texts(css(".packages tbody tr > *"))[..6]
    == ["python-plumpath", "setuptools", "Sphinx", "localized text", "112", "failing"]
  tab.click("Only with Jam")
  expect tab.texts(css(".packages .name"))
    == ["cedarflow", "plumscope", "flintwave", "fenbox", "wrenbrush", "flintgate"]
}

test "a search finds rows without changing the leads, and ends when the list is narrowed" {
  tab = open_tab("/")
  counts = tab.texts(css(".lead .count"))
  tab.type("Search this table", "moonbrush")
  expect tab.texts(css(".packages .name")) == ["libmoonbrush"]
  expect tab.texts(css(".lead .count")) == counts
  tab.click("Only with Jam")
  expect tab.count(css(".packages .name")) == 6
}

test "the table's result filter changes neither the leads nor the totals" {
  set_time_limit(120s)
  tab = open_tab("/?list=cmake")
  figures = css(".lead .count, .facet .tally, .totals, .unexplained")
  before = tab.texts(figures)
  tab.click("Filter by Result")
  tab.click(css(".packages label", text: "Passing 467"))
  expect tab.texts(css(".packages .outcome")) == List.filled(25, "passing")
  expect tab.texts(figures) == before
}
