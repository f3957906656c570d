import ./groups { Group }
import ./samples { batch, failure, names }

const pages = Group.having([:sphinx]).with_file(:html_index)
const manuals = Group.having([:pdftex]).with_file(:pdf_manual)

fn cause_of(groups: [Group]) -> Cause { Cause { name: "Dates", color: 0, groups } }

fn few_packages() -> List<Package> {
  [
    failure("page", [:sphinx], [:html_index]),
    failure("both", [:sphinx, :pdftex], [:html_index, :pdf_manual]),
    failure("no pdfTeX", [:sphinx], [:html_index, :pdf_manual]),
    failure("manual", [:pdftex], [:pdf_manual]),
  ] + batch([:sphinx, :pdftex], failing: 1, passing: 1, untested: 1)
}

fn names_that_would_pass(causes: [Cause]) -> List<Text> {
  names(few_packages().filter(it => would_pass_with(it, causes)))
}

test "a failure that needs two fixes would pass only with both, and only if it's in both groups" {
  expect names_that_would_pass([cause_of([pages])]) == ["page"]
  expect names_that_would_pass([cause_of([pages]), cause_of([manuals])])
    == ["page", "both", "manual"]
  expect names_that_would_pass([cause_of([pages, manuals])]) == ["page", "both", "manual"]
}

test "a group with two files accounts for neither in a failure that differs in just one" {
  expect names_that_would_pass([cause_of([pages.with_file(:pdf_manual)])]) == ["both", "no pdfTeX"]
}

test "a failure counts once, however many groups account for it" {
  expect would_pass_count(few_packages(), [cause_of([pages]), cause_of([pages, pages])]) == 1
}

test "there's a figure just when a file is named, even if it's zero" {
  expect would_pass_count(few_packages(), []) is none
  expect would_pass_count(few_packages(), [cause_of([Group.having([:sphinx])])]) is none
  expect would_pass_count(few_packages(), [cause_of([Group {}, Group { files: [:jar] }])]) == 0
  expect would_pass_count([], [cause_of([pages])]) == 0
}

test "a cause accounts for nothing in a failure that's taken out of it, though another may" {
  without_both = Cause { ..cause_of([pages]), taken_out: ["both"] }
  expect names_that_would_pass([without_both, cause_of([manuals])]) == ["page", "manual"]
  expect names_that_would_pass([without_both, cause_of([pages, manuals])])
    == ["page", "both", "manual"]
}
