import ./samples { batch, failure }

fn rows(packages: [Package]) -> List<Text> {
  what_differs(packages).map(row => "{row.file.path} {row.failing} {row.alone}")
}

test "the commonest file comes first, and ties go by path" {
  packages = [
    failure("a", [], [:defaults]),
    failure("b", [], [:shared_library, :defaults]),
    failure("c", [], [:static_library]),
    failure("d", [], [:program]),
  ]
  expect rows(packages) == ["share/*/defaults 2 1", "bin/* 1 1", "lib/*.a 1 1", "lib/*.so 1 0"]
}

test "a failure that differs twice in one file counts once, and differs in it alone" {
  expect rows([failure("a", [], [:program, :program])]) == ["bin/* 1 1"]
}

test "only failures make rows" {
  expect rows([]) == []
  expect rows(batch([:make], passing: 2, untested: 2)) == []
  expect rows([Package { ..failure("a", [], [:jar]), outcome: :untested }]) == []
}
