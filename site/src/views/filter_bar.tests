import test_tabs { open_tab }

test "typing Make and pressing Enter narrows to Make, and not to CMake" with test_tabs {
  tab = open_tab("/")
  tab.type("Narrow the list", "Make")
  tab.press("enter")
  expect tab.address() == "/?list=make"
}

// Enter picks the first option.
test "whatever is typed in full is offered first, in any case and with spaces around it" {
  option = option_for(Condition { facet: each(Facet.all), is_present: each(true, false) })
  for typed in [
    option.label,
    option.label.lower_ascii(),
    option.label.upper_ascii(),
    " {option.label} ",
  ] {
    expect options_matching(typed).first() == option
  }
}
