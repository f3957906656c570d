// Taking a package out of a cause, and returning it.
import json
import test_tabs { BrowserTab, css, open_tab }
import ../rules/causes { Notebook }
import ./file_table { rows }
import ./progress_panel { set_aside_as }

with test_tabs

pub fn open_with_jars() -> BrowserTab {
  tab = open_tab("/")
  set_aside_as(tab, "maven", "Jars")
  expect figures(tab) == ["837", "92 failing"]
  tab
}

// The unexplained total, and then each cause's count.
pub fn figures(tab: BrowserTab) -> List<Text> {
  tab.texts(css(".unexplained strong, .cause .count"))
}

// Opens a pick from the shortlist, and takes it out of its only cause.
pub fn take_out(tab: BrowserTab, name: Str) {
  tab.click(css("[role=tab]:last-child"))
  tab.click(css(".errand .name", text: name))
  tab.click("Not this cause")
  tab.click("Close")
}

fn open_a_jar() -> BrowserTab {
  tab = open_with_jars()
  tab.click("Shortlist (6)")
  tab.click("java-ambertrace")
  tab
}

// What the details say after the package's size.
fn verdicts(tab: BrowserTab) -> List<Text> { tab.texts(css("dialog :is(dt, .verdict > *)"))[4..] }

const under_jars: List<Text> = ["Set aside under", "Jars", "Not this cause"]
const out_of_jars: List<Text> = ["Taken out of", "Jars", "Return it"]

test "a failure that's taken out leaves the picks, and is back in the list and the total" {
  set_time_limit(120s)
  tab = open_a_jar()
  expect verdicts(tab) == under_jars
  tab.click("Not this cause")
  expect verdicts(tab) == out_of_jars and figures(tab) == ["838", "91 failing"]
  tab.click("Close")
  expect tab.texts(css(".errand .name"))[..3]
    == ["java-loamchart", "java-hollycache", "java-marshstack"]

  tab.click("Explore")
  expect tab.texts(css(".totals")) == ["3,785 packages: 838 failing, 2,604 passing, 343 untested"]
  tab.visit("/?list=maven")
  expect tab.texts(css(".packages .name")) == ["java-ambertrace"]
  expect rows(tab) == ["share/*/build-info 1 1"]
}

test "the keyboard takes out and returns, which leaves what's saved as it was" {
  set_time_limit(120s)
  tab = open_a_jar()
  before = tab.stored(:local, "notebook")
  tab.press("tab")
  expect tab.is_focused("Not this cause")
  tab.press("enter")
  expect verdicts(tab) == out_of_jars and tab.is_focused("Return it")
  tab.press("space")
  expect verdicts(tab) == under_jars and tab.is_focused("Not this cause")
  expect tab.stored(:local, "notebook") == before

  tab.press("escape")
  for total in ["838", "837", "929"] {
    tab.click("Undo")
    expect figures(tab)[0] == total
  }
}

test "a double click takes a package out once" {
  set_time_limit(120s)
  tab = open_a_jar()
  tab.double_click("Not this cause")
  expect verdicts(tab) == out_of_jars
}

test "a package is taken out of just the cause whose button is pressed" {
  set_time_limit(120s)
  tab = open_tab("/")
  set_aside_as(tab, "sphinx", "Dates")
  set_aside_as(tab, "cmake.build_path", "Paths")
  tab.click("List Sphinx")
  tab.click("libmoonbrush")
  tab.click(css(".verdict:has(.cause-0) button"))
  expect verdicts(tab)
    == ["Set aside under", "Paths", "Not this cause", "Taken out of", "Dates", "Return it"]
  expect figures(tab) == ["528", "244 failing", "162 failing"] and tab.is_focused("Return it")
  expect tab.has_text(css(".overlap"), "That’s 401 in all, since 5 failures are under")
}

test "a passing or an untested package has no button" {
  set_time_limit(120s)
  tab = open_with_jars()
  tab.click("List Maven")
  for name in ["java-foxbell", "java-mistnet"] {
    tab.type("Search this table", name)
    tab.click(name)
    expect verdicts(tab) == ["Set aside under", "Jars"]
    tab.click("Close")
  }
}

test "a click that comes after another tab's change to the cause changes nothing" {
  set_time_limit(240s)
  tab = open_a_jar()
  is_out = each(false, true)
  if is_out { tab.click("Not this cause") }
  var theirs = Notebook.from_saved(tab.stored(:local, "notebook") else "") else panic("not saved")
  match each("removed", "renamed", "regrouped") {
    "removed" => theirs.causes.clear()
    "renamed" => theirs.rename("Jars", "Times")
    else => theirs.causes = [Cause { name: "Jars", color: 0, groups: [Group.having([:jam])] }]
  }

  // The space would be lost if the page saved it again.
  text = "{json.encode(theirs)} "
  tab.store(:local, "notebook", text, is_heard: false)
  tab.click(if is_out { "Return it" } else { "Not this cause" })
  expect tab.stored(:local, "notebook") == text and tab.is_disabled(css(".causes header button"))
  expect tab.count(css("dialog")) == 1 and not verdicts(tab).has("Jars")
}

test "two tabs keep each other's takings out, even one that hasn't been heard of" {
  set_time_limit(120s)
  tab = open_a_jar()
  var theirs = Notebook.from_saved(tab.stored(:local, "notebook") else "") else panic("not saved")
  name = each("java-loamchart", "java-ambertrace")
  theirs.causes[0].taken_out.push(name)
  tab.store(:local, "notebook", json.encode(theirs), is_heard: false)
  tab.click("Not this cause")
  expect verdicts(tab) == out_of_jars
  expect figures(tab)[0] == if name == "java-loamchart" { "839" } else { "838" }
}
