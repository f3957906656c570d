import ./samples { failure, names, sample }

const no_gzip = Condition { facet: :gzip, is_present: false }

test "a group has the packages that meet all of its conditions" {
  packages = [
    sample("both", :failing, [:make, :gzip]),
    sample("make", :passing, [:make]),
    sample("gzip", :untested, [:go, :gzip]),
  ]
  expect names(Group {}.members(packages)) == ["both", "make", "gzip"]
  expect names(Group.having([:make, :gzip]).members(packages)) == ["both"]
  expect names(Group.having([:make]).narrowed_by([no_gzip]).members(packages)) == ["make"]
}

test "a later condition on a facet replaces an earlier one" {
  expect Group.having([:gzip, :make]).narrowed_by([no_gzip]).label() == "Make + no gzip"
}

test "groups are the same whatever the order of their conditions" {
  expect Group.having([:make, :gzip]).is_same_as(Group.having([:gzip, :make]))
  expect not Group.having([:make, :gzip]).is_same_as(Group.having([:make]))
  expect not Group.having([:make]).is_same_as(Group.having([:make, :gzip]))
}

test "a group reads back from its slug" (conditions: List<Condition>, files: List<File>) {
  var group = Group {}.narrowed_by(conditions)
  for file in files { group = group.with_file(file) }
  expect Group.from_slug(group.slug()) == group
}

expect Group.from_slug("make..nonsense.no-gzip.no-").label() == "Make + no gzip"

expect Group.from_slug("file-jar.file-nonsense.make.file-.no-file-man_page.file-jar").label()
  == "Make + java/*.jar"

test "a group with files has only failures that differ in them all, but as a filter keeps the rest" {
  packages = [
    failure("both", [:make], [:program, :man_page, :jar]),
    failure("one", [:make], [:program]),
    failure("elsewhere", [:go], [:program, :jar]),
    sample("passes", :passing, [:make]),
    sample("unknown", :untested, [:make]),
    sample("passes elsewhere", :passing, [:go]),
  ]
  group = Group.having([:make]).with_file(:jar).with_file(:program)
  expect names(group.members(packages)) == ["both"]
  expect names(packages.filter(it => group.keeps(it))) == ["both", "passes", "unknown"]
}

test "groups that differ only in their files are different, whatever the order of the files" {
  (make, jar) = (Group.having([:make]), Group.having([:make]).with_file(:jar))
  expect not make.is_same_as(jar) and not jar.is_same_as(make)
  expect not jar.is_same_as(make.with_file(:program))
  expect jar.with_file(:program).is_same_as(make.with_file(:program).with_file(:jar))
}
