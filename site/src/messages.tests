// The order of toasts and warnings, and that they keep clear of an open dialog.
import test_tabs { BrowserTab, css, open_blank_tab, open_tab, wait }
import ./helpers {
  causes_named, dropped, not_saved, set_aside_lead, text_of, unexplained_total, warnings,
}

with test_tabs

fn open_on_touch_screen(width: Int, height: Int) -> BrowserTab {
  tab = open_blank_tab()
  tab.add_touch_screen()
  tab.resize(width, height)
  tab.visit("/")
  tab
}

fn is_under_a_message(tab: BrowserTab, target: Str) -> Bool {
  messages = css(".toast, #notices > *")
  covered = tab.bounding_box(target)
  not tab.texts(messages).is_empty()
    and tab.bounding_boxes(messages).any(it => it.overlaps(covered))
}

test "on a phone, no message covers the next lead's dialog" {
  set_time_limit(120s)
  tab = open_on_touch_screen(390, 664)
  is_full = each(false, true)
  tab.set_storage_full(is_full)
  tab.tap("Set aside Sphinx + date stamp")
  tab.tap("Set aside")
  expect tab.is_visible("Set aside 182 more failures.")
  tab.tap("Set aside CMake + build path")
  tab.scroll_by(css("dialog .effect"), 0.0, 2000.0)
  expect warnings(tab).has(not_saved) == is_full
  for target in ["Suspected cause", "Cancel", "Set aside"] {
    expect not is_under_a_message(tab, target)
  }

  tab.tap("Set aside")
  expect unexplained_total(tab) == "589" and tab.is_visible("Set aside 158 more failures.")
}

// The newest toast comes first.
test "when setting aside can't be saved, the warning is newer than the count" {
  tab = open_tab("/")
  tab.set_storage_full(true)
  set_aside_lead(tab, "Sphinx", "Dates")
  expect tab.has_text(css(".toast:first-child"), not_saved)
  expect tab.has_text(css(".toast:last-child"), "Set aside 245 more failures.")
}

// A dialog scrolls, so any part of its box may hold a field or a button.
fn expect_the_dialog_clear(tab: BrowserTab, height: Int) {
  wait(200ms)  // A dialog and a toast both slide into place.
  expect not is_under_a_message(tab, css("dialog"))
  for box in tab.bounding_boxes(css("dialog, .toast[data-kind=warning]")) {
    expect box.y >= 0.0 and box.y + box.height <= F64(height)
  }
}

test "at any size, every dialog is clear of every message, and the warnings stay in view" {
  set_time_limit(240s)
  (width, height) = each((320, 568), (390, 664), (664, 390), (1280, 800))
  tab = open_on_touch_screen(width, height)
  tab.set_storage_full(true)
  set_aside_lead(tab, "Sphinx", "Dates")
  tab.set_storage_full(false)
  tab.store(:local, "notebook", text_of(causes_named(["Times"])))
  tab.set_storage_full(true)
  set_aside_lead(tab, "Sphinx", "Dates")

  for opener in [
    "Set aside pdfTeX",
    "Rename Dates",
    "Put everything back",
    "How scores work",
    css(".packages tr:first-child .name"),
  ] {
    tab.press_in(opener, "enter")
    expect warnings(tab) == [not_saved, dropped]
    expect_the_dialog_clear(tab, height)
    tab.press("escape")
  }

  // She can dismiss a warning without leaving the dialog.
  tab.press_in("Set aside pdfTeX", "enter")
  tab.tap(css(".toast:first-child button", text: "Dismiss"))
  expect warnings(tab) == [dropped]
  expect_the_dialog_clear(tab, height)
}
