import test_tabs { BrowserTab, css, open_tab }

with test_tabs

fn square_count(tab: BrowserTab, selector: Str) -> Int {
  path = tab.attribute(css(selector), "d") else panic("no such path")
  path.bytes.count(byte => byte == 'M')
}

test "pointing at a lead lights its packages, until the pointer leaves" {
  tab = open_tab("/")
  tab.hover("Narrow to Sphinx")
  expect square_count(tab, ".block-failing .lit") == 245
  expect square_count(tab, ".block-passing .lit") == 38
  expect square_count(tab, ".block-untested .lit") == 29
  tab.hover(css("h1"))
  expect square_count(tab, ".block-failing .listed") == 929
}

test "a group that's set aside takes its cause's color" {
  tab = open_tab("/")
  tab.click("Set aside Sphinx")
  tab.click("Set aside")
  expect square_count(tab, ".block-failing .cause-0") == 245
  expect square_count(tab, ".block-failing .listed") == 684
}

test "the keyboard's focus lights a lead, and the caption says what the map shows" {
  tab = open_tab("/")
  expect tab.texts(css("figcaption")) == ["One square per package. Point at a lead."]
  tab.focus("Narrow to pdfTeX")
  expect tab.texts(css("figcaption")) == ["Lit: pdfTeX"]
  expect ["failing", "passing", "untested"].map(it => square_count(tab, ".block-{it} .lit"))
    == [112, 15, 15]
  tab.click("Shortlist (3)")
  expect tab.texts(css("figcaption")) == ["One square per package."]
}

test "the listed squares outside a lead are dimmed, and those outside the list are set apart" {
  tab = open_tab("/?list=cmake")
  tab.hover("Narrow to build path")
  expect ["lit", "dimmed", "elsewhere"].map(it => square_count(tab, ".block-failing .{it}"))
    == [162, 32, 735]
}
