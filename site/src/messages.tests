// Toasts and warnings have to keep clear of an open dialog.
import test_tabs { BrowserTab, css, open_blank_tab }
import ./notes { unexplained }
import ./saving { not_saved, warnings }

with test_tabs

fn open_on_touch_screen(width: Int, height: Int) -> BrowserTab {
  tab = open_blank_tab()
  tab.add_touch_screen()
  tab.resize(width, height)
  tab.visit("/")
  tab
}

fn is_under_a_message(tab: BrowserTab, target: Str) -> Bool {
  messages = css(".toast, #notices > *")
  covered = tab.bounding_box(target)
  not tab.texts(messages).is_empty()
    and tab.bounding_boxes(messages).any(it => it.overlaps(covered))
}

test "on a phone, no message covers the next lead's dialog" {
  set_time_limit(120s)
  tab = open_on_touch_screen(390, 664)
  is_full = each(false, true)
  tab.set_storage_full(is_full)
  tab.tap("Set aside Sphinx + date stamp")
  tab.tap("Set aside")
  expect tab.is_visible("Set aside 182 more failures.")
  tab.tap("Set aside CMake + build path")
  tab.scroll_by(css("dialog .effect"), 0.0, 2000.0)
  expect warnings(tab).has(not_saved) == is_full
  for target in ["Suspected cause", "Cancel", "Set aside"] {
    expect not is_under_a_message(tab, target)
  }

  tab.tap("Set aside")
  expect unexplained(tab) == "589" and tab.is_visible("Set aside 158 more failures.")
}
