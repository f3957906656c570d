import ./groups { Group }
import ./samples { failure, names, sample }

fn few_packages() -> List<Package> {
  [
    sample("large", :failing, [:sphinx], lines: 900),
    sample("passes", :passing, [:sphinx], lines: 1),
    sample("unknown", :untested, [:sphinx], lines: 2),
    sample("both", :failing, [:sphinx, :gzip], lines: 3),
    sample("huge", :failing, [:sphinx], lines: 9000),
    sample("small", :failing, [:sphinx], lines: 10),
    sample("medium", :failing, [:sphinx], lines: 100),
    sample("other", :failing, [:go], lines: 50),
  ]
}

test "with no causes, the shortlist is the smallest failures" {
  expect shortlist(few_packages(), Notebook {}).map(it => names(it.picks))
    == [["both", "small", "other"]]
  expect shortlist([], Notebook {}) == []
}

test "the largest cause comes first, and a shared package is picked only if there's no other" {
  var notebook = Notebook {}
  notebook.set_aside(Group.having([:gzip]), "Times")
  notebook.set_aside(Group.having([:sphinx]), "Dates")
  errands = shortlist(few_packages(), notebook)
  expect errands.map(it => "{it.title()} {it.failing}: {names(it.picks).join(" ")}")
    == ["Dates 5: small medium large", "Times 1: both", "Still unexplained 1: other"]
}

test "a cause's picks come from all of its groups, and one with no failures isn't listed" {
  var notebook = Notebook {}
  notebook.set_aside(Group.having([:jam]), "Nothing")
  notebook.set_aside(Group.having([:go]), "Dates")
  notebook.set_aside(Group.having([:sphinx]), "Dates")
  errands = shortlist(few_packages(), notebook)
  expect errands.map(it => "{it.title()} {it.failing}: {names(it.picks).join(" ")}")
    == ["Dates 6: both small other"]
}

test "a cause's picks are those that it alone would make pass, even if they're shared or few" {
  packages = [
    failure("needs more", [:sphinx], [:html_index, :jar], lines: 1),
    failure("large", [:sphinx], [:html_index], lines: 900),
    failure("shared", [:sphinx, :gzip], [:html_index], lines: 5),
    failure("needs both", [:sphinx, :gzip], [:html_index, :man_page], lines: 2),
    failure("unshared", [:gzip], [:man_page, :jar], lines: 70),
  ]
  var notebook = Notebook {}
  notebook.set_aside(Group.having([:sphinx]).with_file(:html_index), "Dates")
  notebook.set_aside(Group.having([:gzip]).with_file(:man_page), "Times")
  notebook.set_aside(Group.having([:sphinx, :gzip]), "Other")
  errands = shortlist(packages, notebook)
  expect errands.map(it => "{it.title()}: {names(it.picks).join(", ")}")
    == ["Dates: shared, large", "Times: unshared", "Other: needs both, shared"]
  expect errands.map(it => it.would_pass) == [2, 0, none]
}
