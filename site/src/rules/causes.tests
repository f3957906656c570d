import ./samples { sample }

const sphinx = Group.having([:sphinx])
const gzip = Group.having([:gzip])

test "a name that's typed again finds the same cause, which keeps each group once" {
  var notebook = Notebook {}
  notebook.set_aside(sphinx, " Dates ")
  notebook.set_aside(gzip, "DATES")
  notebook.set_aside(sphinx, "dates ")
  expect notebook.causes == [Cause { name: "Dates", color: 0, groups: [sphinx, gzip] }]
}

test "putting a group back takes it from just one cause, and frees an empty cause's color" {
  var notebook = Notebook {}
  notebook.set_aside(sphinx, "Dates")
  notebook.set_aside(sphinx, "Paths")
  dates = copy notebook.causes[0]
  notebook.put_back(sphinx, dates, [])
  expect notebook.put_back(sphinx, dates, []) fails Refused {}
  notebook.set_aside(gzip, "Times")
  expect notebook.causes == [
    Cause { name: "Paths", color: 1, groups: [sphinx] },
    Cause { name: "Times", color: 0, groups: [gzip] },
  ]
}

test "a cause can be renamed, but not to another's name" {
  var notebook = Notebook {}
  notebook.set_aside(sphinx, "dates")
  notebook.set_aside(gzip, "Times")
  (dates, times) = (copy notebook.causes[0], copy notebook.causes[1])
  notebook.rename(dates, "Dates ")
  expect notebook.rename(times, "DATES") fails Refused {}
  expect notebook.rename(Cause { ..times, name: "Paths" }, "Order") fails Refused {}
  expect notebook.causes.map(cause => cause.name) == ["Dates", "Times"]
}

test "putting back one group leaves its cause's others, even a wider or a narrower one" {
  both = Group.having([:sphinx, :gzip])
  var notebook = Notebook {}
  for group in [sphinx, both, gzip] { notebook.set_aside(group, "Dates") }
  dates = copy notebook.causes[0]
  notebook.put_back(Group.having([:gzip, :sphinx]), Cause { ..dates, name: "dates" }, [])
  expect notebook.causes == [Cause { name: "Dates", color: 0, groups: [sphinx, gzip] }]

  notebook.set_aside(both, "Dates")
  notebook.put_back(sphinx, dates, [])
  expect notebook.causes == [Cause { name: "Dates", color: 0, groups: [gzip, both] }]
}

test "saved causes that share a name are read as the first, with the groups of both" {
  paths = Cause { name: "Paths", color: 1, groups: [gzip] }
  saved = Notebook {
    causes: [
      Cause { name: "Dates", color: 4, groups: [sphinx] },
      paths,
      Cause { name: " dates", color: 0, groups: [gzip] },
    ],
  }

  expect Notebook.from_saved(json.encode(saved))
    == Notebook { causes: [Cause { name: "Dates", color: 4, groups: [sphinx, gzip] }, paths] }
}

const page = sample("page", :failing, [:sphinx])
const zipped = sample("zipped", :failing, [:sphinx, :gzip])

fn with_sphinx_under(names: [Str]) -> Notebook {
  var notebook = Notebook {}
  for name in names { notebook.set_aside(sphinx, name) }
  notebook
}

test "a failure is taken out of one cause, with its later groups, until it's returned" {
  var notebook = with_sphinx_under(["Dates", "Paths"])
  dates = copy notebook.causes[0]
  notebook.take_out(zipped, dates)
  notebook.set_aside(gzip, "Dates")
  expect notebook.causes.map(cause => cause.covers(zipped)) == [false, true]
  expect notebook.cause_count(page) == 2

  notebook.return_package(zipped, dates)
  expect notebook.causes[0] == Cause { name: "Dates", color: 0, groups: [sphinx, gzip] }
}

test "only a failure that's under the cause can be taken out, and only such a one returned" {
  var notebook = with_sphinx_under(["Dates"])
  dates = copy notebook.causes[0]
  notebook.take_out(page, dates)
  for package in [
    page,
    sample("passes", :passing, [:sphinx]),
    sample("unknown", :untested, [:sphinx]),
    sample("elsewhere", :failing, [:gzip]),
  ] {
    expect notebook.take_out(package, dates) fails Refused {}
  }

  expect notebook.return_package(zipped, dates) fails Refused {}
  expect notebook.causes == [Cause { ..dates, taken_out: ["page"] }]
}

test "a cause that has taken another's name isn't mistaken for it" {
  var notebook = with_sphinx_under(["Dates", "Paths"])
  dates = copy notebook.causes[0]
  notebook.rename(dates, "Times")
  notebook.rename(copy notebook.causes[1], "Dates")
  expect notebook.rename(dates, "Order") fails Refused {}
  expect notebook.take_out(page, dates) fails Refused {}
  expect notebook.put_back(sphinx, dates, []) fails Refused {}
}

test "saved causes that share a name stay apart if they've taken out different packages" {
  first = Cause { name: "Dates", color: 0, groups: [sphinx], taken_out: ["zipped"] }
  second = Cause { name: "dates", color: 1, groups: [gzip] }
  expect Notebook.from_saved(json.encode(Notebook { causes: [first, second] }))
    == Notebook { causes: [first, Cause { ..second, name: "dates 2" }] }
}

test "a taking out is forgotten just when the cause has no group left that the package is in" {
  var notebook = with_sphinx_under(["Dates", "Paths"])
  notebook.set_aside(gzip, "Dates")
  for cause in copy notebook.causes {
    for package in [page, zipped] { notebook.take_out(package, cause) }
  }

  notebook.put_back(sphinx, copy notebook.causes[0], [page, zipped])
  expect notebook.causes.map(cause => cause.taken_out) == [["zipped"], ["page", "zipped"]]
  notebook.set_aside(sphinx, "Dates")
  expect notebook.cause_count(page) == 1 and notebook.cause_count(zipped) == 0
}

test "putting back is refused if it would forget a taking out that she wasn't shown" {
  var notebook = with_sphinx_under(["Dates"])
  notebook.set_aside(gzip, "Dates")
  seen = copy notebook.causes[0]
  notebook.take_out(page, seen)
  expect notebook.put_back(sphinx, seen, [page]) fails Refused {}
  expect notebook.causes == [Cause { ..seen, taken_out: ["page"] }]
  notebook.put_back(gzip, seen, [page])
  expect notebook.causes == [Cause { ..seen, groups: [sphinx], taken_out: ["page"] }]
}
