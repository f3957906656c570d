import test_tabs { css, open_tab }

with test_tabs

test "the help tells unexplained from would pass" {
  tab = open_tab("/")
  tab.click("How scores work")
  expect tab.has_text(css("dialog"), "Unexplained failures are under no cause.")
  expect tab.has_text(
    css("dialog"),
    "would pass only if every file that differs in it is accounted for",
  )
}

test "the help says how a score is discounted and rounded, and why a lead may be chance" {
  tab = open_tab("/?list=cmake.no-build_path")
  tab.click("How scores work")
  expect tab.has_text(
    css("dialog"),
    "Three tested packages keep 9% of it, 30 keep half, and 300 keep 91%.",
  )
  expect tab.has_text(css("dialog"), "one under 20 may well be chance")
  expect tab.has_text(css("dialog"), "Scores are shown rounded toward zero")
  expect tab.has_text(css("dialog"), "Rates and gaps are rounded to the nearest point")
}
