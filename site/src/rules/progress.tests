import ./facets { Facet }
import ./samples { batch }

test "a failure under two causes is subtracted once, and stays explained while one is left" {
  packages = batch([:sphinx], failing: 10, passing: 4, untested: 6)
    + batch([:sphinx, :gzip], failing: 3, passing: 1)
    + batch([:gzip], failing: 20)
    + batch([:go], failing: 100)
  (sphinx, gzip) = (Group.having([:sphinx]), Group.having([:gzip]))
  var notebook = Notebook {}
  notebook.set_aside(sphinx, "Dates")
  expect progress(packages, notebook).unexplained == 120
  expect forecast(packages, notebook, gzip, none) == Forecast { fall: 20, kept_out: 0 }

  notebook.set_aside(gzip, "Times")
  expect progress(packages, notebook)
    == Progress { failing: 133, explained: 33, unexplained: 100, shared: 3 }

  notebook.put_back(sphinx, copy notebook.causes[0], packages)
  expect progress(packages, notebook).unexplained == 110
}

test "a failure under three causes is shared, and counts once for each of them" {
  packages = batch([:sphinx, :gzip, :ar], failing: 1, passing: 50, untested: 50)
    + batch([:sphinx, :gzip], failing: 2)
    + batch([:ar], failing: 4)
    + batch([:go], failing: 8)
  var notebook = Notebook {}
  for facet in [Facet.sphinx, :gzip, :ar] { notebook.set_aside(Group.having([facet]), facet.label) }
  expect progress(packages, notebook)
    == Progress { failing: 15, explained: 7, unexplained: 8, shared: 3 }
  expect notebook.causes.map(cause => failing_under(packages, cause)) == [3, 3, 5]
}

test "a failure in two groups of one cause counts once for it, and isn't shared" {
  packages = batch([:sphinx], failing: 1)
    + batch([:sphinx, :gzip], failing: 2)
    + batch([:gzip], failing: 4, passing: 50, untested: 50)
  var notebook = Notebook {}
  for facet in [Facet.sphinx, :gzip] { notebook.set_aside(Group.having([facet]), "Dates") }
  expect failing_under(packages, notebook.causes[0]) == 7
  expect progress(packages, notebook).shared == 0
}
