// The page as a whole.
import test_tabs { BrowserTab, css, open_tab }
import ./archive/archive
import ./helpers { choose_file, picks, would_pass_total }
import ./rules/facets { Facet }
import ./rules/groups { Condition, Group }

with test_tabs

test "the example in README.md runs as shown" {
  tab = open_tab("/")
  expect tab.texts(css(".unexplained")) == ["929 of 929 failures unexplained"]
  expect tab.texts(css(".lead:first-child :is(h3, .score strong, .count)"))
    == ["Sphinx + date stamp", "63", "182", "9", "747", "2,697"]
  tab.click("Set aside Sphinx + date stamp")
  expect tab.value("Suspected cause") == "Build dates from Sphinx" and tab.is_visible("929 → 747")
  tab.click("Set aside")

  expect tab.texts(css(".lead:first-child h3")) == ["CMake + build path"]
  tab.click("Set aside CMake + build path")
  choose_file(tab, "lib/*.so")
  expect tab.is_visible("747 → 591")
  expect tab.has_text(css(".detail"), "has 160 failures. Of those, 4 are set aside already")
  tab.click("Set aside")
  expect would_pass_total(tab) == "139"

  tab.click("Shortlist (9)")
  expect tab.texts(css(".errand h3"))
    == ["Build dates from Sphinx", "Build paths from CMake", "Still unexplained"]
  expect tab.texts(css(".errand .summary")).map(it => it.cut(' ').0.to_int()) == [182, 160, 591]
  expect picks(tab, nth: 1) == ["python-wrenmesh", "rookmesh", "python-mintcraft"]
  expect picks(tab, nth: 2) == ["libcopperlink", "libcoppercast", "librowanframe"]
  expect picks(tab, nth: 3) == ["python-plumpath", "java-loamchart", "node-fernclock"]
}

test "both screens fit a phone, even with a long name for a cause" {
  set_time_limit(120s)
  tab = open_tab("/?list=cmake")
  tab.resize(360, 800)
  tab.click("Set aside build path")
  tab.type("Suspected cause", "path".repeat(30))
  tab.click("Set aside")
  expect not tab.overflows_horizontally(css("html"))
  tab.click("Shortlist (6)")
  expect not tab.overflows_horizontally(css("html"))
}

test "a group with four conditions has its Put back button inside the panel" {
  set_time_limit(120s)
  tab = open_tab("/?list=autotools.gettext.help2man.local_text")
  tab.resize(1280, 800)
  tab.click("Set aside this list")
  tab.click("Set aside")
  (panel, button) = (tab.bounding_box(css(".progress")), tab.bounding_box(css(".entry .icon")))
  expect button.x + button.width <= panel.x + panel.width
}

// The panel and the dialogs scroll by themselves, so they can hide what the page's width doesn't.
fn expect_nothing_cut_off(tab: BrowserTab) {
  for box in ["html", ".progress", ".causes", "dialog", ".differs .files", ".chooser .files"] {
    expect tab.count(css(box)) == 0 or not tab.overflows_horizontally(css(box))
  }
}

test "the longest group and a long name fit wherever they're shown, at any width" {
  set_time_limit(240s)
  package = archive.made_up_packages().first_where(it => it.is_failing()) else panic("none fails")
  conditions = Facet.all.map(facet => Condition { facet, is_present: package.facets.has(facet) })
  name = "path".repeat(30)
  tab = open_tab("/?list={Group { conditions }.slug()}")
  tab.resize(each(360, 900, 1280), 800)
  tab.click("Set aside this list")
  tab.type("Suspected cause", name)
  expect_nothing_cut_off(tab)
  for target in [
    "Set aside",
    css(".entry .plain"),
    "Set aside this list",
    css(".earlier button"),
    "Cancel",
    package.name,
    "Close",
    css("[role=tab]:last-child"),
  ] {
    tab.click(target)
    expect_nothing_cut_off(tab)
  }
}

test "the files fit a phone, in their table, the dialog, the panel and the shortlist" {
  set_time_limit(120s)
  tab = open_tab("/")
  tab.resize(each(320, 360), 740)
  for target in [
    "Narrow to doc/*/index.html",
    "Set aside this list",
    "Only those that differ in share/*/build-info",
    "Set aside",
    css(".entry .plain"),
    css("[role=tab]:last-child"),
  ] {
    tab.click(target)
    expect_nothing_cut_off(tab)
  }
}

test "clicking and typing at random doesn't break the page" {
  set_time_limit(240s)
  open_tab("/?list=cmake").run_random_steps(60)
}
