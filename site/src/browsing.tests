// Narrowing the list, and keeping its filter in the address.
import test_tabs { css, open_tab }
import ./helpers { whole_archive }

with test_tabs

test "narrowing to a tool promotes what fails with it, and Back undoes that" {
  tab = open_tab("/")
  expect tab.texts(css(".totals")) == [whole_archive]
  expect tab.texts(css(".kind-tool .include"))[..3] == ["Maven", "Jam", "setuptools"]
  tab.click("All 10")
  tab.click("Only with CMake")
  expect tab.address() == "/?list=cmake"
  expect tab.texts(css(".lead h3")).first() == "build path"
  expect tab.texts(css(".lead:first-child .count"))[..2] == ["162", "27"]
  tab.back()
  expect tab.texts(css(".totals")) == [whole_archive]
}

test "a facet can be left out, typed in, swapped for its opposite and cleared" {
  tab = open_tab("/")
  tab.click("Only without Sphinx")
  expect tab.texts(css(".lead h3")).first() == "CMake + build path"
  tab.type("Narrow the list", "sphi")
  tab.click(css("[role=option]", text: "Sphinx"))
  expect tab.address() == "/?list=sphinx"
  tab.click("Clear")
  expect tab.texts(css(".totals")) == [whole_archive]
}
