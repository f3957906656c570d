import ./causes { Notebook }
import ./samples { batch }

test "squares that are set aside come first, in the color of their first cause" {
  packages = batch([:go], failing: 1)
    + batch([:make], failing: 1)
    + batch([:make, :ar], failing: 1)
    + batch([:go, :gzip], failing: 1)
    + batch([:make, :gzip, :sphinx], failing: 1)
  var lens = Lens { scope: Scope { filter: Group.having([:make]), notebook: Notebook {} } }
  lens.scope.notebook.set_aside(Group.having([:sphinx]), "Dates")
  lens.scope.notebook.set_aside(Group.having([:gzip]), "Times")
  expect squares(packages, lens) == [:set_aside(0), :set_aside(1), :listed, :listed, :elsewhere]

  lens.spotlight = Group.having([:ar])
  lens.scope.includes_set_aside = true
  expect squares(packages, lens) == [:set_aside(1), :dimmed, :lit, :dimmed, :elsewhere]
}
