import ./samples { names, sample }

test "a whole group leaves a narrowed list, unless what's set aside is included" {
  archive = [
    sample("stays", :failing, [:make]),
    sample("fails", :failing, [:make, :gzip]),
    sample("passes", :passing, [:make, :gzip]),
    sample("unknown", :untested, [:make, :gzip]),
    sample("elsewhere", :failing, [:go, :gzip]),
  ]
  var scope = Scope { filter: Group.having([:make]), notebook: Notebook {} }
  scope.notebook.set_aside(Group.having([:gzip]), "Times")
  expect names(listing(archive, scope).packages) == ["stays"]
  expect listing(archive, scope).set_aside_count == 3

  scope.includes_set_aside = true
  expect names(listing(archive, scope).packages) == ["stays", "fails", "passes", "unknown"]
  expect listing(archive, scope).set_aside_count == 3
}
