import test_tabs { css, open_tab }

with test_tabs

test "the page opens on the four strongest leads, and can show more" {
  tab = open_tab("/")
  expect tab.texts(css(".lead h3"))
    == ["Sphinx + date stamp", "Sphinx", "CMake + build path", "pdfTeX"]
  tab.click("Show more leads")
  expect tab.count(css(".lead")) == 8 and tab.is_visible("59 not shown")
  tab.click("Show fewer leads")
  expect tab.count(css(".lead")) == 4
}

// 182 of 191 is 95.3% and 747 of 3,444 is 21.7%. The gap of 73.6 keeps 191/221, which is 63.6.
test "a lead shows its four counts, its rates and how its score comes from them" {
  tab = open_tab("/")
  expect tab.texts(css(".lead:first-child tbody td")) == ["182", "9", "95%", "747", "2,697", "22%"]
  expect tab.texts(css(".lead:first-child .working")) == ["74-point gap × 86% for size"]
  expect tab.texts(css(".lead:first-child .score strong")) == ["63"]
}

test "a lead's bars are as long as its failure rates" {
  tab = open_tab("/")
  expect tab.attribute(css(".lead:first-child tr:first-child .bar span"), "style")
      ?.contains("width: 95.2")
    == true
  expect tab.attribute(css(".lead:first-child tr:last-child .bar span"), "style")
      ?.contains("width: 21.6")
    == true
}

test "a faint lead is marked as one" {
  tab = open_tab("/?list=cmake.no-build_path")
  expect tab.texts(css(".lead .score strong")) == ["25", "21", "11"]
  expect tab.texts(css(".lead .score small")) == ["score", "score", "may be chance"]
}

test "a lead that's just short of twenty shows 19, and may be chance" {
  tab = open_tab("/?list=bison")
  tab.click("Show more leads")
  card = ".lead:has([aria-label='Narrow to pdfTeX'])"
  expect tab.texts(css("{card} .score > *")) == ["19", "may be chance"]
}

test "a list with no leads says why" {
  expect open_tab("/?list=go.make").is_visible("Nothing in this list fails.")
  expect open_tab("/?list=jam").has_text(css("#leads"), "Nothing in this list passes")
}

test "narrowing to a pair adds both halves to the filter" {
  tab = open_tab("/?list=no-sphinx")
  tab.click("Narrow to CMake + build path")
  expect tab.address() == "/?list=no-sphinx.cmake.build_path"
}

test "a double click narrows the list once" {
  tab = open_tab("/")
  tab.double_click("Narrow to Sphinx")
  expect tab.address() == "/?list=sphinx"
}
