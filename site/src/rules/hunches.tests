import ./samples { batch }

test "a cause is named for the symptom that most of the group's failures show" {
  packages = batch([:make, :ar, :unsorted], failing: 3)
    + batch([:make, :ar, :date_stamp], failing: 2, passing: 50)
    + batch([:make], failing: 1)
  expect suggested_name(Group.having([:make, :ar]), packages) == "Unstable order from Make and ar"
  expect suggested_name(Group.having([:make]), packages) == "Something from Make"
  expect suggested_name(Group.having([:date_stamp]), packages) == "Build dates"
}
