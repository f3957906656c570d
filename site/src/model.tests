// No claim says what the views draw, or what they pass to the rules. So these tests use the page as
// a volunteer would, and after each step compare its figures with those of a plain model.
import random { Rng }
import test_tabs { BrowserTab, css, open_tab }
import ./archive/archive
import ./helpers { choose_file, file_table_rows }
import ./rules/facets { Facet }
import ./rules/packages { Outcome, Package }
import ./rules/ranking { promoted }

with test_tabs

// There are few of each, so that groups overlap and causes are named twice.
table Common | facet: Facet {
  sphinx     | :sphinx
  cmake      | :cmake
  build_path | :build_path
  date_stamp | :date_stamp
}

type Name = dates | paths | order

// Where a step has a `row`, it chooses that file in the dialog.
type Step =
  | narrow(Common, is_present: Bool)
  | narrow_to_lead
  | narrow_to_row(nth: u8)
  | remove(nth: u8)
  | clear
  | set_aside_lead(Name, row: u8?)
  | set_aside_list(Name, row: u8?)
  | put_back(nth: u8)
  | take_out(nth: u8)
  | return_package(nth: u8)
  | revisit(nth: u8)
  | toggle_set_aside
  | undo
  | reload

type Term = facet(Facet, is_present: Bool) | file(path: Text)

// The model's notebook is a flat list, with the entries of each cause next to each other.
data Entry { name: Name, terms: List<Term> }

// A package's name, and a cause that it's taken out of.
data Exception { name: Name, package: Text }

data Model {
  archive: List<Package>,
  filter: List<Term> = [],
  shows_set_aside: Bool = false,
  entries: List<Entry> = [],
  exceptions: List<Exception> = [],
  history: List<(List<Entry>, List<Exception>)> = [],
}

fn paths(package: Package) -> List<Text> { package.differences.map(it => "{it.file.path}") }

fn meets(package: Package, terms: [Term]) -> Bool {
  terms.all(term => match term {
    :facet(facet, is_present) => package.facets.has(facet) == is_present
    :file(path) => package.outcome == :failing and paths(package).has(path)
  })
}

fn gets_through(package: Package, filter: [Term]) -> Bool {
  filter.all(term => meets(package, [term]) or (term is :file(_) and package.outcome != :failing))
}

// Facets are written before files.
fn joined(terms: [Term], more: [Term]) -> List<Term> {
  kept = terms.filter(term => {
    :facet(facet, _) = term else return true
    not more.has(:facet(facet, true)) and not more.has(:facet(facet, false))
  })

  (kept + more).sorted_by(term => term is :file(_))
}

// Each file that differs, with how many packages differ in it, and how many in it alone.
fn file_rows(packages: [Package]) -> List<(Text, Int, Int)> {
  var found = Map<Text, (Int, Int)>()
  for package in packages {
    for path in paths(package) {
      edit counts = found.get_or_insert(path, (0, 0))
      counts.0 += 1
      if package.differences.size == 1 { counts.1 += 1 }
    }
  }

  found.map((path, counts) => (path, counts.0, counts.1)).sorted().sorted_by(row => -row.1)
}

fn written(row: (Text, Int, Int)) -> Text { "{row.0} {row.1} {row.2}" }

// Crosses off the files that each of its groups names, and sees whether any is left.
fn Model.would_pass(self, package: Package, entries: [Entry]) -> Bool {
  var left = paths(package)
  for entry in entries {
    if @holds(entry, package) { left.retain(path => not entry.terms.has(:file(path))) }
  }

  package.outcome == :failing and left.is_empty()
}

// It's empty unless a file is named.
fn Model.would_pass_figure(self, entries: [Entry]) -> List<Text> {
  if entries.all(entry => entry.terms.all(term => term is not :file(_))) { return [] }
  ["{@archive.count(it => @would_pass(it, entries))} would pass"]
}

fn are_same(first: [Term], second: [Term]) -> Bool {
  first.size == second.size and first.all(term => second.has(term))
}

fn label(terms: [Term]) -> Text {
  words = terms.map(term => match term {
    :facet(facet, is_present) => "{if is_present { "" } else { "no " }}{facet.label}"
    :file(path) => path
  })

  words.join(" + ")
}

fn having(facets: [Facet]) -> List<Term> { facets.map(facet => Term.facet(facet, true)) }

fn number(packages: [Package], outcome: Outcome) -> Text {
  packages.count(it => it.outcome == outcome).with_commas()
}

fn Model.names(self) -> List<Name> {
  var names = List<Name>()
  for entry in @entries {
    if not names.has(entry.name) { names.push(entry.name) }
  }

  names
}

fn Model.entries_of(self, name: Name) -> List<Entry> { @entries.filter(it => it.name == name) }

fn Model.taken_out(self, name: Name) -> List<Text> {
  @exceptions.filter(it => it.name == name).map(it => it.package).sorted()
}

// It's empty if there are none.
fn Model.taken_out_figure(self, name: Name) -> List<Text> {
  count = @taken_out(name).size
  if count == 0 { [] } else { ["{count} taken out"] }
}

fn Model.holds(self, entry: Entry, package: Package) -> Bool {
  meets(package, entry.terms)
    and not @exceptions.any(it => it.name == entry.name and it.package == package.name)
}

fn Model.package(self, name: Str) -> Package {
  @archive.first_where(it => it.name == name) else panic("no such package")
}

fn Model.is_under(self, package: Package, name: Name) -> Bool {
  @entries.any(entry => entry.name == name and @holds(entry, package))
}

fn Model.depth(self, package: Package) -> Int { Name.all.count(name => @is_under(package, name)) }

fn Model.unexplained(self) -> Text { number(@archive.filter(it => @depth(it) == 0), :failing) }

fn Model.hidden_count(self) -> Int {
  @archive.count(it => gets_through(it, @filter) and @depth(it) > 0)
}

fn Model.listed(self) -> List<Package> {
  @archive.filter(it => gets_through(it, @filter) and (@shows_set_aside or @depth(it) == 0))
}

fn Model.top_lead(self) -> List<Term>? { having((try promoted(@listed()).first()).facets) }

// Does the step on the page and in the model, or in neither if the page shouldn't offer it.
fn Model.perform(edit self, tab: BrowserTab, step: Step) {
  match step {
    :narrow(common, is_present) => {
      term = Term.facet(common.facet, is_present)
      if @filter.has(term) { return }
      tab.type("Narrow the list", label([term]))
      tab.click(css("[role=option]", text: label([term])))
      tab.press("escape")
      @filter = joined(@filter, [term])
    }
    :narrow_to_lead => if @top_lead() is some(lead) {
      tab.click("Narrow to {label(lead)}")
      @filter = joined(@filter, lead)
    }
    :narrow_to_row(nth) => {
      offered = file_rows(@listed())
      if offered.is_empty() { return }
      (path, failing, _) = offered[nth % offered.size]
      if @filter.has(:file(path)) { return }
      tab.click("Narrow to {path}")
      expect tab.texts(css(".totals .failing")) == ["{failing} failing"]
      @filter = joined(@filter, [:file(path)])
    }
    :remove(nth) => if not @filter.is_empty() {
      tab.click("Remove: {label([@filter.remove(nth % @filter.size)])}")
      tab.press("escape")
    }
    :clear => if not @filter.is_empty() {
      tab.click("Clear")
      @filter = []
      @shows_set_aside = false
    }
    :set_aside_lead(name, row) => if @top_lead() is some(lead) {
      tab.click("Set aside {label(lead)}")
      @set_aside(tab, Entry { name, terms: joined(@filter, lead) }, row)
    }
    :set_aside_list(name, row) => if not @filter.is_empty() {
      has_failures = @listed().any(it => it.outcome == :failing)
      expect tab.is_disabled("Set aside this list") != has_failures
      if not has_failures { return }
      tab.click("Set aside this list")
      @set_aside(tab, Entry { name, terms: @filter }, row)
    }
    :put_back(nth) => if not @entries.is_empty() {
      @remember()
      entry = @entries.remove(nth % @entries.size)
      tab.click("Put back {label(entry.terms)} from {entry.name.name}")
      @exceptions = @exceptions.filter(exception => {
        @entries_of(exception.name).any(it => meets(@package(exception.package), it.terms))
      })
    }
    :take_out(nth) => @take_out_a_pick(tab, nth)
    :return_package(nth) => if not @exceptions.is_empty() {
      exception = copy @exceptions[nth % @exceptions.size]
      cause = ".cause:has([aria-label='Rename {exception.name.name}'])"
      tab.click(css("{cause} .name", text: exception.package))
      @press_in_the_details(tab, exception)
    }
    :revisit(nth) => if not @entries.is_empty() {
      entry = copy @entries[nth % @entries.size]
      tab.click(
        css(
          ".cause:has([aria-label='Rename {entry.name.name}']) [aria-label='List {label(entry.terms)}']"
        )
      )
      @filter = entry.terms
      @shows_set_aside = true
    }
    :toggle_set_aside => if @hidden_count() > 0 {
      tab.click("Include {@hidden_count().with_commas()} set aside")
      @shows_set_aside = not @shows_set_aside
    }
    :undo => if @history.pop() is some(earlier) {
      tab.click("Undo")
      @entries = earlier.0
      @exceptions = earlier.1
    }
    :reload => {
      tab.reload()
      @history = []
    }
  }
}

fn Model.remember(edit self) { @history.push((@entries, @exceptions)) }

// Takes the first pick of one of the shortlist's causes out of that cause.
fn Model.take_out_a_pick(edit self, tab: BrowserTab, nth: u8) {
  tab.click(css("[role=tab]:last-child"))
  names = tab.texts(css(".errand h3")).filter_map(title => Name.from_name(title))
  if not names.is_empty() {
    at = nth % names.size
    pick = css(".errand:nth-of-type({at + 1}) li:first-child .name")
    exception = Exception { name: names[at], package: tab.texts(pick)[0] }
    tab.click(pick)
    @press_in_the_details(tab, exception)
  }

  tab.click("Explore")
}

// Checks the causes in a package's open details, presses the button beside one, and closes them.
fn Model.press_in_the_details(edit self, tab: BrowserTab, exception: Exception) {
  package = @package(exception.package)
  under = @names().filter(name => @is_under(package, name))
  out_of = @names().filter(name => @taken_out(name).has(package.name))
  expect tab.texts(css(".verdict div")) == (under + out_of).map(name => "{name.name}")
  expect tab.texts(css(".verdict button"))
    == List<Text>.filled(under.size, "Not this cause") + List<Text>.filled(out_of.size, "Return it")

  // The four facts come before the causes.
  row = (under + out_of).find(exception.name) else panic("that cause isn't shown")
  tab.click(css(".verdict:nth-of-type({row + 5}) button"))
  tab.click("Close")
  @remember()
  if row < under.size {
    @exceptions.push(exception)
  } else {
    @exceptions.retain(it => it != exception)
  }
}

// Finishes the dialog, which has to promise the total that follows.
fn Model.set_aside(edit self, tab: BrowserTab, take entry: Entry, row: u8?) {
  offered = file_rows(@archive.filter(it => meets(it, entry.terms)))
  expect file_table_rows(tab, ".chooser") == offered.map(written)
  if row is some(nth) {
    path = offered[nth % offered.size].0
    if not entry.terms.has(:file(path)) {
      choose_file(tab, path)
      entry.terms.push(:file(path))
    }
  }

  before = @unexplained()
  line = if @names().has(entry.name) {
    "Joins your cause {entry.name.name}"
  } else {
    "Starts a new cause"
  }

  if not @entries.any(it => it.name == entry.name and are_same(it.terms, entry.terms)) {
    @remember()
    last = @entries.find_last_where(it => it.name == entry.name) else (@entries.size - 1)
    @entries.insert(last + 1, entry)
  }

  tab.type("Suspected cause", entry.name.name)
  expect tab.texts(css(".change strong")) == ["{before} → {@unexplained()}"]
  expect tab.texts(css(".destination")) == [line]
  tab.click("Set aside")
  if are_same(entry.terms, @filter) { @filter = [] }
  @shows_set_aside = false
}

fn Model.expect_the_panel(self, tab: BrowserTab) {
  expect tab.texts(css(".unexplained")) == ["{@unexplained()} of 929 failures unexplained"]
  expect tab.texts(css(".cause h3")) == @names().map(name => "{name.name}")
  expect tab.texts(css(".cause .group")) == @entries.map(entry => label(entry.terms))
  expect tab.is_disabled("Undo") == @history.is_empty()

  failures = @archive.filter(it => it.outcome == :failing)
  expect tab.texts(css(".cause .count"))
    == @names().map(name => "{failures.count(it => @is_under(it, name))} failing")

  expect tab.texts(css(".cause .would-pass"))
    == @names().flat_map(name => @would_pass_figure(@entries_of(name)))
  expect tab.texts(css(".all-fixed"))
    == @would_pass_figure(@entries).map(it => "{it} if every cause were fixed")
  expect tab.texts(css(".taken-out :is(summary, .name)"))
    == @names().flat_map(name => @taken_out_figure(name) + @taken_out(name))

  explained = failures.count(it => @depth(it) > 0)
  shared = failures.count(it => @depth(it) > 1)
  note = "That’s {explained} in all, since {shared.with_noun("failure is", "failures are")} under "
  expect tab.texts(css(".overlap")).map(it => it.starts_with(note))
    == List.filled(min(shared, 1), true)
}

// The failing and passing packages that meet the terms, and then those that don't.
fn four_counts(packages: [Package], terms: [Term]) -> List<Text> {
  [true, false].flat_map(is_met => {
    side = packages.filter(it => meets(it, terms) == is_met)
    [number(side, :failing), number(side, :passing)]
  })
}

fn Model.expect_the_list(self, tab: BrowserTab) {
  listed = @listed()
  expect tab.texts(css(".totals span")) == Outcome.all.map(it => "{number(listed, it)} {it.name}")
  expect tab.is_visible("Include {@hidden_count().with_commas()} set aside")
    == (@hidden_count() > 0)

  expect file_table_rows(tab) == file_rows(listed).map(written)
  expect tab.count(css(".files-note")) == min(1, @filter.count(term => term is :file(_)))

  // The ranking is proved, so the model borrows it. The counts are its own.
  leads = promoted(listed).map(lead => having(lead.facets))
  shown = leads[..min(4, leads.size)]
  expect tab.texts(css(".lead h3")) == shown.map(label)
  expect tab.texts(css(".lead .count")) == shown.flat_map(lead => four_counts(listed, lead))

  facets = tab.texts(css(".facet .include"))
    .map(text => Facet.all.first_where(it => it.label == text) else panic("no such facet"))
  expect tab.texts(css(".facet .failing, .facet .passing"))
    == facets.flat_map(facet => four_counts(listed, having([facet])))

  names = tab.texts(css(".packages .name"))
  expect names.size == min(25, listed.size)
  if names.size > 0 {
    expect tab.is_visible("1–{names.size} of {listed.size.with_commas()}")
  }

  expect names.all(name => listed.any(it => it.name == name))
}

fn Model.expect_the_shortlist(self, tab: BrowserTab) {
  failures = @archive.filter(it => it.outcome == :failing).sorted_by(it => it.lines)
  var errands = @names()
    .map(name => ("{name.name}", failures.filter(it => @is_under(it, name)), @entries_of(name)))
  errands.sort_by(errand => -errand.1.size)
  errands.push(("Still unexplained", failures.filter(it => @depth(it) == 0), []))
  errands.retain(errand => not errand.1.is_empty())
  picks = errands.flat_map(errand => {
    is_all_shared = errand.1.all(it => @depth(it) > 1)
    var candidates = failures.filter(it => @would_pass(it, errand.2))
    if candidates.is_empty() {
      candidates = errand.1.filter(it => is_all_shared or @depth(it) <= 1)
    }

    candidates[..min(3, candidates.size)].map(it => it.name)
  })

  tab.click("Shortlist ({picks.size})")
  expect tab.texts(css(".errand h3")) == errands.map(errand => errand.0)
  expect tab.texts(css(".errand .summary")).map(it => it.cut(' ').0.to_int())
    == errands.map(errand => some(Int(errand.1.size)))
  expect tab.texts(css(".errand .summary")).map(it => it.split_text("; ").list()[1..].join(""))
    == errands.map(errand => {
      taken_out = if Name.from_name(errand.0) is some(name) { @taken_out_figure(name) } else { [] }
      (@would_pass_figure(errand.2) + taken_out).join("")
    })

  expect tab.texts(css(".errand .name")) == picks
}

fn expect_agreement(steps: [Step]) {
  tab = open_tab("/")
  var model = Model { archive: archive.made_up_packages() }
  for step in steps {
    model.perform(tab, step)
    model.expect_the_panel(tab)
    model.expect_the_list(tab)
  }

  model.expect_the_shortlist(tab)
}

test "the page agrees with a plain model while causes pile up on the same packages" {
  set_time_limit(240s)
  expect_agreement([
    :narrow(:cmake, true),
    :set_aside_lead(:paths, none),
    :narrow(:sphinx, true),
    :toggle_set_aside,
    :set_aside_list(:order, none),
    :narrow(:date_stamp, true),
    :set_aside_list(:dates, none),
    :set_aside_lead(:dates, none),
    :set_aside_lead(:paths, none),
    :revisit(0),
    :put_back(0),
    :narrow(:build_path, false),
    :undo,
    :put_back(3),
    :reload,
    :clear,
    :narrow_to_lead,
  ])
}

test "the page agrees with a plain model while groups with and without files overlap" {
  set_time_limit(240s)
  expect_agreement([
    :narrow(:sphinx, true),
    :set_aside_list(:dates, 0),
    :toggle_set_aside,
    :narrow_to_row(1),
    :narrow_to_row(0),
    :set_aside_list(:paths, 2),
    :narrow_to_row(0),
    :set_aside_lead(:paths, none),
    :remove(0),
    :set_aside_lead(:order, 1),
    :set_aside_lead(:dates, none),
    :revisit(0),
    :remove(1),
    :put_back(0),
    :undo,
    :reload,
  ])
}

test "the page agrees with a plain model while shared failures are taken out and returned" {
  set_time_limit(240s)
  expect_agreement([
    :set_aside_lead(:dates, 0),
    :revisit(0),
    :set_aside_list(:paths, none),
    :take_out(0),
    :take_out(1),
    :take_out(1),
    :narrow(:sphinx, true),
    :set_aside_list(:dates, none),
    :take_out(0),
    :put_back(1),
    :undo,
    :return_package(0),
    :put_back(0),
    :reload,
  ])
}

fn some_step(edit rng: Rng) -> Step {
  name = Name.all[rng.below(Name.all.size)]
  match rng.below(14) {
    0..=2 => :narrow(Common.all[rng.below(Common.all.size)], rng.chance(0.7))
    3..=4 => :set_aside_lead(name, none)
    5..=6 => :set_aside_list(name, none)
    7 => :narrow_to_lead
    8 => :clear
    9 => :put_back(u8(rng.below(256)))
    10 => :revisit(u8(rng.below(256)))
    11 => :toggle_set_aside
    12 => :undo
    else => :reload
  }
}

// A walk takes several seconds, so 200 generated ones would hold up every run for minutes. For a
// longer search, widen the range of seeds.
test "the page agrees with a plain model on random walks" {
  set_time_limit(240s)
  var rng = random.new(each(1..=4))
  var steps: List<Step> = [:set_aside_lead(:dates, none)]
  for _ in 0..12 { steps.push(some_step(edit rng)) }
  expect_agreement(steps)
}

fn some_step_with_files(edit rng: Rng) -> Step {
  (name, nth) = (Name.all[rng.below(Name.all.size)], u8(rng.below(3)))
  match rng.below(10) {
    0..=1 => :narrow_to_row(nth)
    2 => :remove(nth)
    3 => :set_aside_lead(name, nth)
    4 => :set_aside_list(name, nth)
    else => some_step(edit rng)
  }
}

test "the page agrees with a plain model on random walks that name files" {
  set_time_limit(240s)
  var rng = random.new(each(1..=4))
  var steps: List<Step> = [:set_aside_lead(:dates, 0)]
  for _ in 0..12 { steps.push(some_step_with_files(edit rng)) }
  expect_agreement(steps)
}

fn some_step_with_takings_out(edit rng: Rng) -> Step {
  match rng.below(10) {
    0..=2 => :take_out(u8(rng.below(3)))
    3 => :return_package(u8(rng.below(3)))
    else => some_step_with_files(edit rng)
  }
}

test "the page agrees with a plain model on random walks that take packages out" {
  set_time_limit(240s)
  var rng = random.new(each(1..=3))
  var steps: List<Step> = [:set_aside_lead(:dates, 0), :take_out(0)]
  for _ in 0..10 { steps.push(some_step_with_takings_out(edit rng)) }
  expect_agreement(steps)
}
