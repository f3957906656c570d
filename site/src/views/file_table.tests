// What a volunteer does with the files that differ.
import test_tabs { BrowserTab, css, open_tab }

with test_tabs

// Each row is its file, the failures that differ in it, and those that differ in it alone.
fn rows(tab: BrowserTab, place: Str = ".differs") -> List<Text> {
  tab.texts(css("{place} tbody tr > *")).chunks(3).map(cells => cells.join(" "))
}

test "the whole list has a row for each of ten files" {
  expect rows(open_tab("/")) == [
    "doc/*/index.html 242 211",
    "lib/*.so 160 139",
    "lib/*.a 106 95",
    "doc/*/manual.pdf 100 71",
    "java/*.jar 83 79",
    "man/*.1 73 63",
    "share/*/defaults 66 48",
    "bin/* 65 61",
    "share/*/build-info 58 41",
    "src/*/bindings.rs 52 47",
  ]
}

test "a list with no failures says that no file differs" {
  tab = open_tab("/?list=go.make")
  expect rows(tab) == [] and tab.is_visible("This list has no failures, so no file differs.")
}
