import ./samples { batch }

test "a failure under two causes is subtracted once, and stays explained while one is left" {
  packages = batch([:sphinx], failing: 10, passing: 4, untested: 6)
    + batch([:sphinx, :gzip], failing: 3, passing: 1)
    + batch([:gzip], failing: 20)
    + batch([:go], failing: 100)
  (sphinx, gzip) = (Group.having([:sphinx]), Group.having([:gzip]))
  var notebook = Notebook {}
  notebook.set_aside(sphinx, "Dates")
  expect progress(packages, notebook).unexplained == 120
  expect newly_explained(packages, notebook, gzip) == 20

  notebook.set_aside(gzip, "Times")
  expect progress(packages, notebook)
    == Progress { failing: 133, explained: 33, unexplained: 100, shared: 3 }

  notebook.put_back(sphinx, "Dates")
  expect progress(packages, notebook).unexplained == 110
}
