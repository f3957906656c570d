const sphinx = Group.having([:sphinx])
const gzip = Group.having([:gzip])

test "a name that's typed again finds the same cause, which keeps each group once" {
  var notebook = Notebook {}
  notebook.set_aside(sphinx, " Dates ")
  notebook.set_aside(gzip, "DATES")
  notebook.set_aside(sphinx, "dates ")
  expect notebook.causes == [Cause { name: "Dates", color: 0, groups: [sphinx, gzip] }]
}

test "putting a group back takes it from just one cause, and frees an empty cause's color" {
  var notebook = Notebook {}
  notebook.set_aside(sphinx, "Dates")
  notebook.set_aside(sphinx, "Paths")
  notebook.put_back(sphinx, "Dates")
  notebook.put_back(sphinx, "Dates")
  notebook.set_aside(gzip, "Times")
  expect notebook.causes == [
    Cause { name: "Paths", color: 1, groups: [sphinx] },
    Cause { name: "Times", color: 0, groups: [gzip] },
  ]
}

test "a cause can be renamed, but not to another's name" {
  var notebook = Notebook {}
  notebook.set_aside(sphinx, "dates")
  notebook.set_aside(gzip, "Times")
  notebook.rename("dates", "Dates ")
  expect notebook.rename("Times", "DATES") fails RenameRefused {}
  expect notebook.rename("Paths", "Order") fails RenameRefused {}
  expect notebook.causes.map(cause => cause.name) == ["Dates", "Times"]
}

test "putting back one group leaves its cause's others, even a wider or a narrower one" {
  both = Group.having([:sphinx, :gzip])
  var notebook = Notebook {}
  for group in [sphinx, both, gzip] { notebook.set_aside(group, "Dates") }
  notebook.put_back(Group.having([:gzip, :sphinx]), "dates")
  expect notebook.causes == [Cause { name: "Dates", color: 0, groups: [sphinx, gzip] }]

  notebook.set_aside(both, "Dates")
  notebook.put_back(sphinx, "Dates")
  expect notebook.causes == [Cause { name: "Dates", color: 0, groups: [gzip, both] }]
}

test "saved causes that share a name are read as the first, with the groups of both" {
  paths = Cause { name: "Paths", color: 1, groups: [gzip] }
  saved = Notebook {
    causes: [
      Cause { name: "Dates", color: 4, groups: [sphinx] },
      paths,
      Cause { name: " dates", color: 0, groups: [gzip] },
    ],
  }

  expect Notebook.from_saved(json.encode(saved))
    == Notebook { causes: [Cause { name: "Dates", color: 4, groups: [sphinx, gzip] }, paths] }
}
