import test_tabs { css, open_tab }

with test_tabs

test "the help tells unexplained from would pass" {
  tab = open_tab("/")
  tab.click("How scores work")
  expect tab.has_text(css("dialog"), "Unexplained failures are under no cause.")
  expect tab.has_text(
    css("dialog"),
    "would pass only if every file that differs in it is accounted for",
  )
}
