// What becomes of her work when a save fails, with one tab or several.
import test_tabs { BrowserTab, css, open_tab }
import ./notes { set_aside_as, unexplained }

with test_tabs

pub const not_saved = "Your changes couldn't be saved on this device."

pub const dropped =
  "Changes that couldn't be saved here were dropped, because another tab has " + "saved since."

pub fn warnings(tab: BrowserTab) -> List<Text> {
  [not_saved, dropped].filter(it => tab.has_text(css("body"), it)).map(it => "{it}")
}

fn dismiss(tab: BrowserTab) { tab.click(css("button", text: "Dismiss")) }

fn names(tab: BrowserTab) -> List<Text> { tab.texts(css(".cause h3")) }

// Opens a tab, and sets a list aside in it.
pub fn open_and_set_aside(slug: Str, cause: Str) -> BrowserTab {
  tab = open_tab("/?list={slug}")
  set_aside_as(tab, "this list", cause)
  tab
}

test "each change that isn't saved brings the warning back, and all are saved once there's room" {
  set_time_limit(120s)
  tab = open_tab("/")
  tab.set_storage_full(true)
  set_aside_as(tab, "Sphinx", "Dates")
  expect unexplained(tab) == "684" and warnings(tab) == [not_saved]
  dismiss(tab)
  expect warnings(tab) == []
  set_aside_as(tab, "CMake + build path", "Paths")
  expect unexplained(tab) == "528" and warnings(tab) == [not_saved]

  tab.set_storage_full(false)
  set_aside_as(tab, "pdfTeX", "IDs")
  expect unexplained(tab) == "434" and warnings(tab) == []
  tab.reload()
  expect names(tab) == ["Dates", "Paths", "IDs"] and unexplained(tab) == "434"
}

test "unsaved changes give way to another tab's, she's told so, and her next change is saved" {
  set_time_limit(180s)
  first = open_and_set_aside("maven", "Jars")
  first.set_storage_full(true)
  set_aside_as(first, "Sphinx + date stamp", "Dates")
  expect unexplained(first) == "655"
  dismiss(first)
  first.set_storage_full(false)
  second = open_and_set_aside("jam", "Users")
  expect unexplained(second) == "831"

  set_aside_as(first, "CMake + build path", "Paths")
  expect warnings(first) == [dropped] and warnings(second) == []
  for tab in [first, second] {
    expect names(tab) == ["Jars", "Users", "Paths"] and unexplained(tab) == "669"
    tab.reload()
    expect names(tab) == ["Jars", "Users", "Paths"] and unexplained(tab) == "669"
  }
}

test "after a failed save, Undo leaves what another tab has saved" {
  set_time_limit(180s)
  first = open_and_set_aside("maven", "Jars")
  first.set_storage_full(true)
  first.click("Shortlist (6)")
  first.click("java-ambertrace")
  first.click("Not this cause")
  expect unexplained(first) == "838" and warnings(first) == [not_saved]
  first.click("Close")
  first.set_storage_full(false)
  second = open_and_set_aside("sphinx", "Dates")
  expect unexplained(second) == "592"

  if first.is_enabled("Undo") { first.click("Undo") }
  expect names(second) == ["Jars", "Dates"]
  expect warnings(first) == [dropped] and first.is_disabled("Undo")
  for tab in [first, second] {
    for _ in 0..2 {
      expect tab.texts(css(".unexplained strong, .cause :is(h3, .count, summary)"))
        == ["592", "Jars", "92 failing", "Dates", "245 failing"]
      tab.reload()
    }
  }
}
