// What the page's tests share. A helper that only one file needs stays in that file.
import json
import test_tabs { BrowserTab, css, open_blank_tab }
import ./rules/causes { Cause, Notebook }
import ./rules/groups { Group }

// Saved causes

// Each slug is a group, written as it is in an address.
pub fn cause(name: Str, color: Size, slugs: [Str], taken_out: List<Text> = []) -> Cause {
  Cause { name, color, groups: slugs.map(slug => Group.from_slug(slug)), taken_out }
}

// This is for a test in which only the names matter. Every cause has the same group.
pub fn causes_named(names: [Str]) -> List<Cause> {
  var notebook = Notebook {}
  for name in names { notebook.set_aside(Group.having([:gzip, :ar]), name) }
  notebook.causes
}

// The text that the page saves for these causes.
pub fn text_of(causes: [Cause]) -> Text { json.encode(Notebook { causes }) }

pub fn stored_notebook(tab: BrowserTab) -> Notebook {
  Notebook.from_saved(tab.stored(:local, "notebook") else "") else panic("not saved")
}

// Opening the page

// The causes are saved before the page opens, so there's nothing to undo.
pub fn open_with_saved(address: Str, causes: [Cause]) -> BrowserTab {
  tab = open_blank_tab()
  tab.store(:local, "notebook", text_of(causes))
  tab.visit(address)
  tab
}

// The list is set aside on the page, so that can be undone.
pub fn open_and_set_aside(slug: Str, name: Str) -> BrowserTab {
  tab = open_blank_tab()
  set_aside_list(tab, slug, name)
  tab
}

// Sets Maven aside as Jars, and opens the details of one of its picks.
pub fn open_a_jar() -> BrowserTab {
  tab = open_and_set_aside("maven", "Jars")
  tab.click("Shortlist (6)")
  tab.click("java-ambertrace")
  tab
}

// Steps on the page

// The lead is given by its label, as in "CMake + build path".
pub fn set_aside_lead(tab: BrowserTab, lead: Str, name: Str, file: Str? = none) {
  tab.click("Set aside {lead}")
  finish_setting_aside(tab, name, file)
}

// The list is given as it is in an address, as in "cmake.build_path". This loads that address.
pub fn set_aside_list(tab: BrowserTab, slug: Str, name: Str, file: Str? = none) {
  tab.visit("/?list={slug}")
  tab.click("Set aside this list")
  finish_setting_aside(tab, name, file)
}

fn finish_setting_aside(tab: BrowserTab, name: Str, file: Str?) {
  if file is some(path) { choose_file(tab, path) }
  tab.type("Suspected cause", name)
  tab.click("Set aside")
}

pub fn choose_file(tab: BrowserTab, path: Str) { tab.click("Only those that differ in {path}") }

// Opens a pick from the shortlist, and takes it out of its only cause.
pub fn take_out_a_pick(tab: BrowserTab, name: Str) {
  tab.click(css("[role=tab]:last-child"))
  tab.click(css(".errand .name", text: name))
  tab.click("Not this cause")
  tab.click("Close")
}

pub fn return_from_the_panel(tab: BrowserTab, name: Str) {
  tab.click(css(".taken-out .name", text: name))
  tab.click("Return it")
  tab.click("Close")
}

// Reading the causes panel

pub fn unexplained_total(tab: BrowserTab) -> Text { tab.texts(css(".unexplained strong")).join("") }

// How many would pass if every cause were fixed, or none if that isn't shown.
pub fn would_pass_total(tab: BrowserTab) -> Text? { tab.texts(css(".all-fixed strong")).first() }

pub fn cause_names(tab: BrowserTab) -> List<Text> { tab.texts(css(".cause h3")) }

// Each cause's name, followed by whichever it shows of "N failing", "N would pass" and "N taken
// out".
pub fn cause_figures(tab: BrowserTab) -> List<Text> {
  tab.texts(css(".cause :is(h3, .count, .would-pass, summary)"))
}

// The panel's "N taken out" for each cause that has one, followed by the names.
pub fn taken_out_lists(tab: BrowserTab) -> List<Text> {
  tab.texts(css(".taken-out :is(summary, .name)"))
}

// Reading the rest of the page

pub const whole_archive = "4,000 packages: 929 failing, 2,706 passing, 365 untested"

pub fn list_totals(tab: BrowserTab) -> Text { tab.texts(css(".totals")).join("") }

// Each row is its file, the failures that differ in it, and those that differ in it alone.
pub fn file_table_rows(tab: BrowserTab, place: Str = ".differs") -> List<Text> {
  tab.texts(css("{place} tbody :is(.tag, .number)")).chunks(3).map(cells => cells.join(" "))
}

// What the open details say after the package's size.
pub fn verdicts(tab: BrowserTab) -> List<Text> {
  tab.texts(css("dialog :is(dt, .verdict > *)"))[4..]
}

// Opens the shortlist, and returns the picks of its nth cause.
pub fn picks(tab: BrowserTab, nth: Int = 1) -> List<Text> {
  tab.click(css("[role=tab]:last-child"))
  tab.texts(css(".errand:nth-of-type({nth}) .name"))
}

pub const not_saved = "Your changes couldn't be saved on this device."

pub const dropped =
  "Changes that couldn't be saved here were dropped, because another tab has " + "saved since."

pub fn warnings(tab: BrowserTab) -> List<Text> {
  [not_saved, dropped].filter(it => tab.has_text(css("body"), it)).map(it => "{it}")
}
