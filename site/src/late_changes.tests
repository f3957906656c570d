// Changes that she asks for after another tab has changed the cause that she was shown.
import json
import test_tabs { BrowserTab, css, open_tab }
import ./helpers {
  cause, cause_figures, open_and_set_aside, open_with_saved, set_aside_lead, stored_notebook,
  text_of, too_late, unexplained_total,
}
import ./rules/causes { Cause, Notebook }
import ./rules/groups { Group }

with test_tabs

const all_of_maven = "/?list=maven&aside=shown"

fn begin_renaming(tab: BrowserTab, name: Str, new_name: Str) {
  tab.click("Rename {name}")
  tab.type("Suspected cause", new_name)
}

test "a late rename doesn't land on a cause that has taken the old name" {
  set_time_limit(180s)
  first = open_and_set_aside("maven", "Jars")
  set_aside_lead(first, "Sphinx", "Dates")
  begin_renaming(first, "Jars", "Jar times")
  second = open_tab("/")
  for (name, new_name) in [("Jars", "Times"), ("Dates", "Jars")] {
    begin_renaming(second, name, new_name)
    second.click("Rename")
    expect first.is_visible(too_late) and first.value("Suspected cause") == "Jar times"
  }

  first.click("Rename")
  expect first.is_visible(too_late) and first.value("Suspected cause") == "Jar times"
  for tab in [first, second] {
    expect unexplained_total(tab) == "592"
    expect cause_figures(tab) == ["Times", "92 failing", "Jars", "245 failing"]
  }
}

test "a late taking out doesn't land on a new cause that has the same name and color" {
  set_time_limit(120s)
  tab = open_and_set_aside("maven", "Jars")
  tab.click("Shortlist (6)")
  tab.click("java-ambertrace")
  theirs = text_of([cause("Jars", 0, ["gzip"])])
  tab.store(:local, "notebook", theirs, is_heard: false)
  tab.click("Not this cause")
  expect tab.stored(:local, "notebook") == theirs and unexplained_total(tab) == "730"
  expect cause_figures(tab) == ["Jars", "199 failing"]

  // The row is as it was, so it says why. Once she's been told, the new cause is hers to change.
  expect tab.texts(css("dialog [role=alert]"))
    == ["Nothing changed, because another tab has given this name to a different cause."]
  tab.click("Not this cause")
  expect unexplained_total(tab) == "731"
  expect cause_figures(tab) == ["Jars", "198 failing", "1 taken out"]
  expect tab.count(css("dialog [role=alert]")) == 0
}

test "a cause that another tab has added a group to can still be renamed" {
  set_time_limit(120s)
  first = open_and_set_aside("maven", "Jars")
  begin_renaming(first, "Jars", "Jar times")
  second = open_tab("/")
  set_aside_lead(second, "Sphinx", "Jars")
  expect not first.is_visible(too_late)
  first.click("Rename")
  for tab in [first, second] {
    expect unexplained_total(tab) == "592" and cause_figures(tab) == ["Jar times", "337 failing"]
  }
}

// The claims cover the rules. This covers the views, which have to remember what she was shown.
test "whatever has its name now, a change lands on the cause that she was shown, or on none" {
  set_time_limit(240s)
  button = each("Rename", "Not this cause", "Return it")
  taken_out: List<Text> = if button == "Return it" { ["java-ambertrace"] } else { [] }
  tab = open_with_saved(all_of_maven, [cause("Jars", 0, ["maven"], taken_out)])
  if button == "Rename" {
    begin_renaming(tab, "Jars", "Times")
  } else {
    tab.click(css(".packages .name", text: "java-ambertrace"))
  }

  // The package is in each of these groups. Her cause is away for a moment in between.
  (is_hers, color, slugs) = each(
    (true, Size(0), "gzip maven"),
    (false, Size(1), "maven"),
    (false, Size(0), "gzip maven.gzip"),
  )
  var expected = cause("Jars", color, slugs.words().list(), taken_out)
  is_heard = each(true, false)
  for theirs in [text_of([]), text_of([expected])] {
    tab.store(:local, "notebook", theirs, is_heard: is_heard)
  }

  tab.click(button)
  if is_hers {
    match button {
      "Rename" => expected.name = "Times"
      "Return it" => expected.taken_out = []
      else => expected.taken_out = ["java-ambertrace"]
    }
  }

  expect tab.stored(:local, "notebook") == text_of([expected])
}

test "putting back doesn't erase a taking out that she hasn't been shown" {
  tab = open_with_saved(all_of_maven, [cause("Jars", 0, ["maven"])])
  theirs = text_of([cause("Jars", 0, ["maven"], ["java-ambertrace"])])
  tab.store(:local, "notebook", theirs, is_heard: false)
  tab.focus("Put back Maven from Jars")
  for _ in 0..2 { tab.press("enter") }
  expect tab.stored(:local, "notebook") == theirs
}

test "putting everything back doesn't erase a group that she hasn't been shown" {
  tab = open_with_saved(all_of_maven, [cause("Jars", 0, ["maven"])])
  tab.click("Put everything back")
  theirs = text_of([cause("Jars", 0, ["maven", "jam"])])
  tab.store(:local, "notebook", theirs, is_heard: false)
  tab.click("Put all back")
  expect tab.stored(:local, "notebook") == theirs
}

// Each group and each taking out, with its cause.
fn work_in(tab: BrowserTab) -> List<Text> {
  stored_notebook(tab).causes.flat_map(cause => {
    (cause.groups.map(it => it.slug()) + cause.taken_out).map(
      it => "{cause.name} {cause.color}: {it}"
    )
  })
}

test "whatever another tab has saved unheard, putting back loses only work that she was shown" {
  set_time_limit(240s)
  tab = open_with_saved(all_of_maven, [
    cause("Jars", 0, ["maven", "jam"]),
    cause("Dates", 1, ["maven"]),
  ])
  shown = work_in(tab)
  is_everything = each(false, true)
  if is_everything { tab.click("Put everything back") }

  // `is_clear` says that Maven can leave Jars without taking any new work with it.
  dates = cause("Dates", 1, ["maven"])
  (is_clear, theirs): (Bool, List<Cause>) = each(
    (true, [cause("Jars", 0, ["maven", "jam", "gzip"]), dates]),
    (true, [cause("Jars", 0, ["maven", "jam"], ["fenbox"]), dates]),
    (false, [cause("Jars", 0, ["maven", "jam"], ["java-ambertrace"]), dates]),
    (false, [cause("Times", 0, ["maven", "jam"]), cause("Jars", 1, ["maven"])]),
  )

  tab.store(:local, "notebook", text_of(theirs), is_heard: false)
  saved = work_in(tab)
  button = if is_everything { "Put all back" } else { "Put back Maven from Jars" }
  tab.click(button)
  lost = saved.filter(it => not work_in(tab).has(it))
  expect lost.all(it => shown.has(it))
  if is_clear and not is_everything {
    expect lost == ["Jars 0: maven"]
    return
  }

  // She's told why, and can go ahead now that she has been shown.
  expect lost == [] and tab.has_text(css("body"), "nother tab has changed")
  tab.click(button)
  expect if is_everything { work_in(tab) == [] } else { not tab.is_visible(button) }
}
