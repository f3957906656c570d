import test_tabs { BrowserTab, css, open_tab }

with test_tabs

fn square_count(tab: BrowserTab, selector: Str) -> Int {
  path = tab.attribute(css(selector), "d") else panic("no such path")
  path.bytes.count(byte => byte == 'M')
}

test "pointing at a lead lights its packages, until the pointer leaves" {
  tab = open_tab("/")
  tab.hover("Narrow to Sphinx")
  expect square_count(tab, ".block-failing .lit") == 245
  expect square_count(tab, ".block-passing .lit") == 38
  expect square_count(tab, ".block-untested .lit") == 29
  tab.hover(css("h1"))
  expect square_count(tab, ".block-failing .listed") == 929
}

test "a group that's set aside takes its cause's color" {
  tab = open_tab("/")
  tab.click("Set aside Sphinx")
  tab.click("Set aside")
  expect square_count(tab, ".block-failing .cause-0") == 245
  expect square_count(tab, ".block-failing .listed") == 684
}
