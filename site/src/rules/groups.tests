import ./samples { names, sample }

const no_gzip = Condition { facet: :gzip, is_present: false }

test "a group has the packages that meet all of its conditions" {
  packages = [
    sample("both", :failing, [:make, :gzip]),
    sample("make", :passing, [:make]),
    sample("gzip", :untested, [:go, :gzip]),
  ]
  expect names(Group {}.members(packages)) == ["both", "make", "gzip"]
  expect names(Group.having([:make, :gzip]).members(packages)) == ["both"]
  expect names(Group.having([:make]).narrowed_by([no_gzip]).members(packages)) == ["make"]
}

test "a later condition on a facet replaces an earlier one" {
  expect Group.having([:gzip, :make]).narrowed_by([no_gzip]).label() == "Make + no gzip"
}

test "groups are the same whatever the order of their conditions" {
  expect Group.having([:make, :gzip]).is_same_as(Group.having([:gzip, :make]))
  expect not Group.having([:make, :gzip]).is_same_as(Group.having([:make]))
  expect not Group.having([:make]).is_same_as(Group.having([:make, :gzip]))
}

test "a group reads back from its slug" (conditions: List<Condition>) {
  group = Group {}.narrowed_by(conditions)
  expect Group.from_slug(group.slug()) == group
}

expect Group.from_slug("make..nonsense.no-gzip.no-").label() == "Make + no gzip"
