import test_tabs { open_tab }

test "typing Make and pressing Enter narrows to Make, and not to CMake" with test_tabs {
  tab = open_tab("/")
  tab.type("Narrow the list", "Make")
  tab.press("enter")
  expect tab.address() == "/?list=make"
}
