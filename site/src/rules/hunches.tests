import ./samples { batch }

test "a cause is named for the symptom that most of the group's failures show" {
  packages = batch([:make, :ar, :unsorted], failing: 3)
    + batch([:make, :ar, :date_stamp], failing: 2, passing: 50)
    + batch([:make], failing: 1)
  expect suggested_name(Group.having([:make, :ar]), packages, Notebook {})
    == "Unstable order from Make and ar"
  expect suggested_name(Group.having([:make]), packages, Notebook {}) == "Something from Make"
  expect suggested_name(Group.having([:date_stamp]), packages, Notebook {}) == "Build dates"
}

fn notebook_of(names: [Str]) -> Notebook {
  var notebook = Notebook {}
  for name in names { notebook.set_aside(Group.having([:gzip]), name) }
  notebook
}

test "a Something that's in use gets the lowest number that makes it new" {
  (jam, packages) = (Group.having([:jam]), batch([:jam], failing: 3))
  expect suggested_name(jam, packages, notebook_of(["Something from Jam 2"]))
    == "Something from Jam"
  in_use = notebook_of(["something from JAM", "SOMETHING from Jam 2", "Something from Jam 4"])
  expect suggested_name(jam, packages, in_use) == "Something from Jam 3"
  expect suggested_name(Group {}, packages, notebook_of(["Something"])) == "Something 2"
}

test "any other suggestion stays as it is, though it's in use" {
  (jam, packages) = (Group.having([:jam]), batch([:jam, :host_name], failing: 3))
  expect suggested_name(jam, packages, notebook_of(["Host names from Jam"]))
    == "Host names from Jam"
}
