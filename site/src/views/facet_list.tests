// The sidebar, and that its scores agree with those on the cards.
import test_tabs { BrowserTab, css, open_tab }
import ../archive/archive
import ../helpers { list_totals }
import ../rules/facets { Facet }
import ../rules/packages { Package }

with test_tabs

// Counts in the plainest way, with none of the code that the page uses.
fn fail_and_pass(packages: [Package]) -> Text {
  failing = packages.count(package => package.outcome == :failing)
  passing = packages.count(package => package.outcome == :passing)
  "{failing.with_commas()} fail {passing.with_commas()} pass"
}

test "every facet shows its exact counts within the narrowed list" {
  tab = open_tab("/?list=no-gzip.date_stamp")
  for kind in ["tool", "helper", "symptom"] { tab.click(css(".kind-{kind} header button")) }
  packages =
    archive.made_up_packages().filter(it => it.facets.has(:date_stamp) and not it.facets.has(:gzip))
  (labels, lines) = (tab.texts(css(".facet .include")), tab.texts(css(".facet .tally")))
  expect labels.size > 30
  for at, label in labels {
    facet = Facet.all.first_where(it => it.label == label) else panic("no such facet")
    expect lines[2 * at] == "with {fail_and_pass(packages.filter(it => it.facets.has(facet)))}"
    expect lines[2 * at + 1]
      == "without {fail_and_pass(packages.filter(it => not it.facets.has(facet)))}"
  }
}

test "only the facets that score enough to be leads are highlighted" {
  tab = open_tab("/")
  expect tab.texts(css(".kind-tool .score")) == ["Score 19", "Score 12", "Score 10", "Score 7"]
  expect tab.texts(css(".kind-tool .promoted .include")) == ["Maven", "Jam", "setuptools"]
}

fn open_unfolded(address: Str) -> BrowserTab {
  tab = open_tab(address)
  for kind in ["tool", "helper", "symptom"] {
    button = ".kind-{kind} header button"
    if tab.count(css(button)) > 0 { tab.click(css(button)) }
  }

  tab
}

// The score of a facet in the sidebar, and whether it's highlighted.
fn facet_score(tab: BrowserTab, label: Str) -> (Text, Bool) {
  row = ".facet:has([aria-label='Only with {label}'])"
  (tab.texts(css("{row} .score")).join(""), tab.count(css("{row}.promoted")) == 1)
}

test "a facet that's just short of ten shows 9, and one that reaches it is highlighted" {
  tab = open_unfolded("/?list=gzip")
  expect facet_score(tab, "host name") == ("Score 9", false)
  expect facet_score(tab, "file times") == ("Score 9", false)
  expect facet_score(tab, "random ID") == ("Score 10", true)

  // 6 of 10 is 60% and 49 of 245 is 20%. The gap of 40 keeps 10/40, which is exactly 10.
  expect facet_score(open_unfolded("/?list=doxygen"), "Sphinx") == ("Score 10", true)
}

test "scores are rounded toward zero, and gaps to the nearest point" {
  tab = open_unfolded("/")
  expect tab.texts(css(".lead .score strong")) == ["63", "59", "54", "52"]
  expect tab.has_text(css(".lead:nth-child(2) .working"), "66-point gap")
  expect facet_score(tab, "npm") == ("Score −19", false)
  expect facet_score(tab, "gettext") == ("Score 0", false)
}

fn score_in(text: Str) -> Int {
  text.replace("Score ", "").replace("−", "-").to_int() else panic("not a score")
}

test "in every facet's list, each highlight and label agrees with the score that's shown" {
  set_time_limit(240s)
  tab = open_unfolded("/?list={Facet.all[each(0..Facet.all.size)].name}")
  while tab.is_visible("Show more leads") { tab.click("Show more leads") }

  expect tab.texts(css(".facet.promoted .score")).all(it => score_in(it) >= 10)
  expect tab.texts(css(".facet:not(.promoted) .score")).all(it => score_in(it) < 10)
  expect not tab.texts(css(".facet .score")).has("Score −0")

  on_cards = tab.texts(css(".lead .score strong")).map(it => score_in(it))
  expect on_cards.all(it => it >= 10)
  expect tab.texts(css(".lead .score small")).map(it => it == "may be chance")
    == on_cards.map(it => it < 20)
}

test "a double click narrows to one facet, and a kind that no longer divides the list says so" {
  set_time_limit(120s)
  tab = open_tab("/")
  tab.double_click("Only with Maven")
  expect tab.address() == "/?list=maven" and list_totals(tab).starts_with("216 packages:")
  expect tab.texts(css(".kind-tool :is(h2, p)"))
    == ["Build tools", "None of them divides this list."]
}
