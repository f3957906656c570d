// Reading saved causes, sharing them with other tabs, and what becomes of her work when a save
// fails.
import json
import random { Rng }
import test_tabs { BrowserTab, css, open_tab, wait }
import ./helpers {
  cause_figures, cause_names, dropped, not_saved, open_and_set_aside, set_aside_lead,
  stored_notebook, unexplained_total, warnings,
}
import ./rules/groups { Group }

with test_tabs

// Reading what was saved

test "a notebook that was saved before keeps its names, colors and groups" {
  tab = open_tab("/")
  tab.store(
    :local,
    "notebook",
    """
      \{"causes": [\{"name": "Paths", "color": 2, "groups": [
        \{"conditions": [\{"facet": "cmake", "is_present": true}, \{"facet": "build_path", "is_present": true}, \{"facet": "sphinx", "is_present": false}]},
        \{"conditions": [\{"facet": "jam", "is_present": true}]}
      ]}]}
      """,
  )
  tab.reload()
  expect tab.texts(css(".cause:has(.cause-2) h3")) == ["Paths"]
  expect tab.texts(css(".cause .group")) == ["CMake + build path + no Sphinx", "Jam"]
  expect tab.texts(css(".cause .count")) == ["162 failing"]  // That's 162 - 6, and Jam's 6.
}

test "a saved group keeps its files, and one with an unknown file isn't read as a wider group" {
  tab = open_tab("/")
  group = `{"conditions": [{"facet": "pdftex"}], "files": ["pdf_manual"]}`
  text = `{"causes": [{"name": "IDs", "color": 0, "groups": [` + group + `]}]}`
  tab.store(:local, "notebook", text)
  tab.reload()
  expect tab.texts(css(".cause .group")) == ["pdfTeX + doc/*/manual.pdf"]
  expect unexplained_total(tab) == "829"

  tab.store(:local, "notebook", text.replace("pdf_manual", "epub_manual"))
  tab.reload()
  expect tab.has_text(css(".causes"), "Your saved causes couldn’t be read")
}

test "a saved notebook that was damaged by hand doesn't break the page" {
  tab = open_tab("/")
  tab.store(:local, "notebook", "not JSON")
  expect unexplained_total(tab) == "929"

  twice = `{"conditions": [{"facet": "jam"}, {"facet": "jam"}]}`
  tab.store(
    :local,
    "notebook",
    `{"causes": [{"name": "Users", "color": 99, "groups": [` + twice + `]}]}`,
  )
  expect unexplained_total(tab) == "923"
  expect tab.texts(css(".cause .group")) == ["Jam + Jam"]
}

test "saved causes that can't be read are reported, and their text outlasts the next save" {
  tab = open_tab("/?list=cmake")
  set_aside_lead(tab, "Sphinx", "Dates")
  text = tab.stored(:local, "notebook") else panic("not saved")
  damaged = each(text[..text.size - 1], text.replace("sphinx", "mkdocs"))
  tab.store(:local, "notebook", damaged)
  tab.reload()
  expect tab.has_text(css(".causes"), "Your saved causes couldn’t be read")

  set_aside_lead(tab, "build path", "Paths")
  expect not tab.has_text(css(".causes"), "couldn’t be read")
  expect tab.stored(:local, "notebook.unread") == damaged
}

test "a group can be put back from the second of two saved causes that have one name" {
  tab = open_tab("/")
  tab.store(
    :local,
    "notebook",
    """
      \{"causes": [
        \{"name": "Dates", "color": 0, "groups": [\{"conditions": [\{"facet": "sphinx"}]}]},
        \{"name": "dates", "color": 1, "groups": [\{"conditions": [\{"facet": "jam"}]}]}
      ]}
      """,
  )
  expect tab.texts(css(".cause .group")) == ["Sphinx", "Jam"]
  tab.click(css("[aria-label^='Put back Jam']"))
  expect tab.texts(css(".cause .group")) == ["Sphinx"]
  expect unexplained_total(tab) == "684"
}

// Two tabs

test "two tabs keep each other's causes, and neither can undo the other's" {
  set_time_limit(120s)
  (first, second) = (open_tab("/"), open_tab("/"))
  second.click("Set aside CMake + build path")
  set_aside_lead(first, "Sphinx", "Dates")
  expect second.is_visible("684 → 528")
  second.click("Set aside")
  expect unexplained_total(first) == "528" and unexplained_total(second) == "528"
  expect first.is_disabled("Undo")
}

// Saves that fail

test "a change that can't be saved is reported, and is saved along with the next" {
  tab = open_tab("/")
  tab.set_storage_full(true)
  set_aside_lead(tab, "Sphinx", "Dates")
  expect tab.has_text(css("body"), "couldn't be saved")
  tab.set_storage_full(false)
  set_aside_lead(tab, "CMake + build path", "Paths")
  tab.reload()
  expect cause_names(tab) == ["Dates", "Paths"]
}

test "a change that couldn't be saved can still be undone" {
  tab = open_tab("/?list=cmake")
  set_aside_lead(tab, "Sphinx", "Dates")
  tab.set_storage_full(true)
  set_aside_lead(tab, "build path", "Paths")
  tab.click("Undo")
  expect cause_names(tab) == ["Dates"] and tab.is_enabled("Undo")
}

fn dismiss(tab: BrowserTab) { tab.click(css("button", text: "Dismiss")) }

test "each change that isn't saved brings the warning back, and all are saved once there's room" {
  set_time_limit(120s)
  tab = open_tab("/")
  tab.set_storage_full(true)
  set_aside_lead(tab, "Sphinx", "Dates")
  expect unexplained_total(tab) == "684" and warnings(tab) == [not_saved]
  dismiss(tab)
  expect warnings(tab) == []
  set_aside_lead(tab, "CMake + build path", "Paths")
  expect unexplained_total(tab) == "528" and warnings(tab) == [not_saved]

  tab.set_storage_full(false)
  set_aside_lead(tab, "pdfTeX", "IDs")
  expect unexplained_total(tab) == "434" and warnings(tab) == []
  tab.reload()
  expect cause_names(tab) == ["Dates", "Paths", "IDs"] and unexplained_total(tab) == "434"
}

test "unsaved changes give way to another tab's, she's told so, and her next change is saved" {
  set_time_limit(180s)
  first = open_and_set_aside("maven", "Jars")
  first.set_storage_full(true)
  set_aside_lead(first, "Sphinx + date stamp", "Dates")
  expect unexplained_total(first) == "655"
  dismiss(first)
  first.set_storage_full(false)
  second = open_and_set_aside("jam", "Users")
  expect unexplained_total(second) == "831"

  set_aside_lead(first, "CMake + build path", "Paths")
  wait(10m)
  expect warnings(first) == [dropped] and warnings(second) == []
  for tab in [first, second] {
    expect cause_names(tab) == ["Jars", "Users", "Paths"] and unexplained_total(tab) == "669"
    tab.reload()
    expect cause_names(tab) == ["Jars", "Users", "Paths"] and unexplained_total(tab) == "669"
  }
}

test "after a failed save, Undo leaves what another tab has saved" {
  set_time_limit(180s)
  first = open_and_set_aside("maven", "Jars")
  first.set_storage_full(true)
  first.click("Shortlist (6)")
  first.click("java-ambertrace")
  first.click("Not this cause")
  expect unexplained_total(first) == "838" and warnings(first) == [not_saved]
  first.click("Close")
  first.set_storage_full(false)
  second = open_and_set_aside("sphinx", "Dates")
  expect unexplained_total(second) == "592"

  if first.is_enabled("Undo") { first.click("Undo") }
  expect cause_names(second) == ["Jars", "Dates"]
  expect warnings(first) == [dropped] and first.is_disabled("Undo")
  for tab in [first, second] {
    for _ in 0..2 {
      expect unexplained_total(tab) == "592"
      expect cause_figures(tab) == ["Jars", "92 failing", "Dates", "245 failing"]
      tab.reload()
    }
  }
}

test "the warning goes once Undo leaves nothing unsaved, and then nothing is said to be dropped" {
  set_time_limit(120s)
  first = open_and_set_aside("maven", "Jars")
  first.set_storage_full(true)
  set_aside_lead(first, "Sphinx", "Dates")
  first.click("Undo")
  expect warnings(first) == []
  first.set_storage_full(false)
  _ = open_and_set_aside("jam", "Users")
  expect cause_names(first) == ["Jars", "Users"] and warnings(first) == []
}

test "unsaved changes outlast storage that's cleared or damaged, and their warning outlasts a wait" {
  set_time_limit(120s)
  tab = open_and_set_aside("maven", "Jars")
  tab.set_storage_full(true)
  set_aside_lead(tab, "Sphinx", "Dates")
  tab.set_storage_full(false)
  text: Text? = each(none, "not JSON")
  tab.store(:local, "notebook", text, is_heard: each(true, false))
  wait(10m)
  expect warnings(tab) == [not_saved]

  set_aside_lead(tab, "pdfTeX", "IDs")
  expect warnings(tab) == [] and tab.stored(:local, "notebook.unread") == text
  tab.reload()
  expect cause_names(tab) == ["Jars", "Dates", "IDs"]
}

test "a change is saved even if it gives just the notebook that this tab last tried to save" {
  set_time_limit(120s)
  tab = open_and_set_aside("maven", "Jars")
  has_failed = each(true, false)
  tab.set_storage_full(has_failed)
  set_aside_lead(tab, "Sphinx", "Dates")
  tab.set_storage_full(false)
  var theirs = stored_notebook(tab)
  theirs.causes.truncate(1)
  theirs.set_aside(Group.having([:sphinx]), "Times")
  tab.store(:local, "notebook", json.encode(theirs), is_heard: false)

  // Opening this dialog is how the tab comes to hear.
  for target in ["Set aside pdfTeX", "Cancel", "Rename Times"] { tab.click(target) }
  tab.type("Suspected cause", "Dates")
  tab.click("Rename")
  expect stored_notebook(tab).causes.map(it => it.name) == ["Jars", "Dates"]
  expect not warnings(tab).has(not_saved)
}

// The rest of this file walks two tabs through changes and failed saves, beside a plain model in
// which a cause is just its name.
type Change = set_aside | rename | put_back | undo

type Step =
  | change(who: Size, Change)
  | dismiss(who: Size)
  | reload(who: Size)
  | fill
  | free
  | save_unheard(who: Size)  // A third tab adds a cause, and this one doesn't hear of it.

data ModelTab {
  tab: BrowserTab,
  shown: List<Text>,
  history: List<List<Text>> = [],
  is_behind: Bool = false,
  has_unsaved: Bool = false,
  is_warned: Bool = false,
  is_told_of_drop: Bool = false,
}

data Model { tabs: List<ModelTab>, saved: List<Text>, is_full: Bool = false, names_used: Int = 0 }

fn ModelTab.hear_of(edit self, saved: [Text]) {
  is_told_of_drop = @is_told_of_drop or @has_unsaved
  self = ModelTab { tab: @tab, shown: copy saved, is_told_of_drop }
}

fn Model.new_name(edit self) -> Text {
  @names_used += 1
  "Cause {@names_used}"
}

// Makes the change on the page, and returns the causes that should follow, or none if it's late.
fn ModelTab.make(edit self, change: Change, saved: [Text], name: Str) -> List<Text>? {
  chosen = copy (@shown.last() else "")
  match change {
    :set_aside => set_aside_lead(@tab, @tab.texts(css(".lead h3"))[0], name)
    :rename => {
      @tab.click("Rename {chosen}")
      @tab.type("Suspected cause", name)
      @tab.click("Rename")
    }
    :put_back => @tab.click(css("[aria-label^='Put back'][aria-label$=' from {chosen}']"))
    :undo => @tab.click("Undo")
  }

  if @is_behind { @hear_of(saved) }
  if change == :undo { return @history.pop() }
  if change != :set_aside and not @shown.has(chosen) {
    if change == :rename { @tab.click("Cancel") }
    return none
  }

  @history.push(@shown)
  match change {
    :set_aside => @shown + [Text(name)]
    :rename => @shown.map(it => if it == chosen { Text(name) } else { it })
    else => @shown.filter(it => it != chosen)
  }
}

fn Model.change(edit self, who: Size, change: Change) {
  if change == :undo and @tabs[who].history.is_empty() { return }
  if change is :rename | :put_back and @tabs[who].shown.is_empty() { return }
  name = @new_name()
  wanted = @tabs[who].make(change, @saved, name) else return

  // Full storage may still have room for a change that adds nothing.
  is_saved = not @is_full or stored_notebook(@tabs[who].tab).causes.map(it => it.name) == wanted
  @tabs[who].shown = copy wanted
  @tabs[who].has_unsaved = not is_saved
  @tabs[who].is_warned = not is_saved
  if is_saved and wanted != @saved {
    @saved = wanted
    @tabs[1 - who].hear_of(@saved)
  }
}

fn Model.perform(edit self, step: Step) {
  match step {
    :change(who, change) => @change(who, change)
    :dismiss(who) => if @tabs[who].is_warned != @tabs[who].is_told_of_drop {
      dismiss(@tabs[who].tab)
      @tabs[who].is_warned = false
      @tabs[who].is_told_of_drop = false
    }
    :reload(who) => {
      @tabs[who].tab.reload()
      @tabs[who] = ModelTab { tab: @tabs[who].tab, shown: @saved }
    }
    :fill | :free => {
      @is_full = step == :fill
      for it in @tabs { it.tab.set_storage_full(@is_full) }
    }
    :save_unheard(who) => if not @is_full {
      var theirs = stored_notebook(@tabs[who].tab)
      name = @new_name()
      theirs.set_aside(Group.having([:jam]), name)
      @tabs[who].tab.store(:local, "notebook", json.encode(theirs), is_heard: false)
      @saved.push(name)
      @tabs[who].is_behind = true
      @tabs[1 - who].hear_of(@saved)
    }
  }
}

fn expect_no_work_lost(steps: [Step]) {
  tabs = [open_and_set_aside("maven", "Jars"), open_tab("/")]
  var model = Model { tabs: tabs.map(tab => ModelTab { tab, shown: ["Jars"] }), saved: ["Jars"] }
  model.tabs[0].history.push([])
  for step in steps {
    model.perform(step)
    expect stored_notebook(tabs[0]).causes.map(it => it.name) == model.saved
    for it in model.tabs {
      expect cause_names(it.tab) == it.shown and it.tab.is_enabled("Undo") != it.history.is_empty()
      expect warnings(it.tab).has(not_saved) == it.is_warned
      expect warnings(it.tab).has(dropped) == it.is_told_of_drop
    }
  }
}

test "whatever follows a failed save, each change is saved or reported, and loses no other tab's" {
  set_time_limit(240s)
  meanwhile: List<Step> = each(
    [:dismiss(0)],
    [:free],
    [:free, :change(1, :rename)],
    [:free, :save_unheard(0)],
    [:free, :save_unheard(0), :fill],
  )

  next = each(Change.set_aside, Change.rename, Change.put_back, Change.undo)
  expect_no_work_lost(
    [Step.fill, :change(0, :set_aside)] + meanwhile + [:change(0, next), :free, :change(0, :rename)]
  )
}

fn some_step(edit rng: Rng) -> Step {
  who = Size(rng.below(2))
  match rng.below(16) {
    0..=2 => :change(who, :set_aside)
    3..=7 => :change(who, Change.all[rng.below(Change.all.size)])
    8..=9 => :fill
    10..=11 => :free
    12..=13 => :dismiss(who)
    14 => :save_unheard(who)
    else => :reload(who)
  }
}

// For a longer search, widen the range of seeds.
test "two tabs lose no work on random walks, while the storage fills and is freed" {
  set_time_limit(240s)
  var rng = random.new(each(1..=6))
  var steps: List<Step> = [:fill, :change(0, :set_aside)]
  for _ in 0..20 { steps.push(some_step(edit rng)) }
  expect_no_work_lost(steps)
}
