// Changes that she asks for after another tab has changed the causes that she was shown.
import json
import test_tabs { BrowserTab, css, open_tab }
import ./helpers {
  cause, cause_figures, cause_names, causes_named, dropped, not_saved, open_a_jar,
  open_and_set_aside, open_with_saved, set_aside_lead, stored_notebook, text_of, unexplained_total,
  verdicts, warnings,
}
import ./rules/causes { Cause }
import ./rules/groups { Group }

with test_tabs

const too_late = "This cause was renamed or removed in another tab."
const all_of_maven = "/?list=maven&aside=shown"

// Setting aside

test "a Something starts a new cause even if another tab takes its name first" {
  set_time_limit(120s)
  tab = open_tab("/?list=jam")
  is_heard = each(true, false)
  tab.store(:local, "notebook", text_of(causes_named(["Something from Jam"])), is_heard: is_heard)
  tab.click("Set aside this list")
  expect tab.value("Suspected cause") == "Something from Jam 2"

  // An edit that she takes back leaves it the suggestion.
  if each(false, true) {
    for text in ["Something", "Something from Jam 2"] { tab.type("Suspected cause", text) }
  }

  theirs = text_of(causes_named(["Something from Jam", "something from jam 2"]))
  tab.store(:local, "notebook", theirs, is_heard: is_heard)
  if is_heard {
    expect tab.value("Suspected cause") == "Something from Jam 3"
  }

  tab.click("Set aside")
  expect cause_names(tab) == ["Something from Jam", "something from jam 2", "Something from Jam 3"]
}

test "another tab's change leaves a name that she has typed" {
  tab = open_tab("/?list=jam")
  tab.click("Set aside this list")
  tab.type("Suspected cause", "Users")
  tab.store(:local, "notebook", text_of(causes_named(["Something from Jam"])))
  expect tab.value("Suspected cause") == "Users"
}

// Renaming

fn begin_renaming(tab: BrowserTab, name: Str, new_name: Str) {
  tab.click("Rename {name}")
  tab.type("Suspected cause", new_name)
}

test "renaming a cause that another tab has put back changes no other" {
  set_time_limit(120s)
  (first, second) = (open_tab("/"), open_tab("/"))
  set_aside_lead(first, "Sphinx", "Dates")
  set_aside_lead(first, "CMake + build path", "Paths")
  second.click("Rename Dates")
  first.click("Put back Sphinx from Dates")
  second.type("Suspected cause", "Manuals")
  second.click("Rename")
  for tab in [first, second] { expect cause_names(tab) == ["Paths"] }
}

test "a rename that comes too late keeps what was typed, and says why" {
  set_time_limit(120s)
  (first, second) = (open_tab("/"), open_tab("/"))
  set_aside_lead(first, "Sphinx", "Dates")
  second.click("Rename Dates")
  first.click("Rename Dates")
  first.type("Suspected cause", "Timestamps")
  first.click("Rename")
  second.type("Suspected cause", "Manuals")
  second.click("Rename")
  expect second.is_visible(too_late) and second.value("Suspected cause") == "Manuals"

  second.click("Cancel")
  for tab in [first, second] {
    expect cause_names(tab) == ["Timestamps"] and unexplained_total(tab) == "684"
  }
}

test "a late rename doesn't land on a cause that has taken the old name" {
  set_time_limit(180s)
  first = open_and_set_aside("maven", "Jars")
  set_aside_lead(first, "Sphinx", "Dates")
  begin_renaming(first, "Jars", "Jar times")
  second = open_tab("/")
  for (name, new_name) in [("Jars", "Times"), ("Dates", "Jars")] {
    begin_renaming(second, name, new_name)
    second.click("Rename")
    expect first.is_visible(too_late) and first.value("Suspected cause") == "Jar times"
  }

  first.click("Rename")
  expect first.is_visible(too_late) and first.value("Suspected cause") == "Jar times"
  for tab in [first, second] {
    expect unexplained_total(tab) == "592"
    expect cause_figures(tab) == ["Times", "92 failing", "Jars", "245 failing"]
  }
}

test "a cause that another tab has added a group to can still be renamed" {
  set_time_limit(120s)
  first = open_and_set_aside("maven", "Jars")
  begin_renaming(first, "Jars", "Jar times")
  second = open_tab("/")
  set_aside_lead(second, "Sphinx", "Jars")
  expect not first.is_visible(too_late)
  first.click("Rename")
  for tab in [first, second] {
    expect unexplained_total(tab) == "592" and cause_figures(tab) == ["Jar times", "337 failing"]
  }
}

test "whatever another tab did meanwhile, a rename is either saved or refused with a reason" {
  set_time_limit(240s)
  tab = open_with_saved("/?list=jam", causes_named(["Dates", "Paths"]))
  tab.click("Rename Dates")
  tab.type("Suspected cause", "Manuals")

  // The other tab leaves each cause with one of these names, and a blank one stands for removing
  // it.
  (first, second) = (each("Dates", "DATES", "Times", "Manuals", ""), each("Paths", "manuals", ""))
  theirs = text_of(causes_named([first, second].filter(name => name != "")))
  tab.store(:local, "notebook", theirs, is_heard: each(true, false))
  tab.press("enter")

  is_gone = first.lower_ascii() != "dates"
  if is_gone or second == "manuals" {
    reason = if is_gone { too_late } else { "Another cause has that name." }
    expect tab.texts(css("dialog [role=alert]")) == [reason]
    expect tab.value("Suspected cause") == "Manuals"
    expect tab.stored(:local, "notebook") == theirs
      and tab.is_disabled(css(".causes header button"))
  } else {
    expect tab.count(css("dialog")) == 0
    expect tab.stored(:local, "notebook")
      == text_of(causes_named(["Manuals", second].filter(name => name != "")))
  }
}

test "a late rename saves nothing in storage that was cleared" {
  tab = open_with_saved("/?list=jam", causes_named(["Dates"]))
  tab.click("Rename Dates")
  tab.store(:local, "notebook", none, is_heard: false)
  tab.click("Rename")
  expect tab.is_visible(too_late) and tab.stored(:local, "notebook") is none
}

// An open page keeps the causes that it last read, so this one still has its old name.
test "a rename is saved if the storage was damaged meanwhile" {
  tab = open_with_saved("/?list=jam", causes_named(["Dates"]))
  tab.click("Rename Dates")
  tab.type("Suspected cause", "Manuals")
  tab.store(:local, "notebook", "not JSON", is_heard: false)
  tab.click("Rename")
  expect tab.stored(:local, "notebook") == text_of(causes_named(["Manuals"]))
  expect tab.stored(:local, "notebook.unread") == "not JSON"
}

// Taking out and returning

test "a click that comes after another tab's change to the cause changes nothing" {
  set_time_limit(240s)
  tab = open_a_jar()
  is_out = each(false, true)
  if is_out { tab.click("Not this cause") }
  var theirs = stored_notebook(tab)
  match each("removed", "renamed", "regrouped") {
    "removed" => theirs.causes.clear()
    "renamed" => theirs.causes[0].name = "Times"
    else => theirs.causes = [Cause { name: "Jars", color: 0, groups: [Group.having([:jam])] }]
  }

  // The space would be lost if the page saved it again.
  text = "{json.encode(theirs)} "
  tab.store(:local, "notebook", text, is_heard: false)
  tab.click(if is_out { "Return it" } else { "Not this cause" })
  expect tab.stored(:local, "notebook") == text and tab.is_disabled(css(".causes header button"))
  expect tab.count(css("dialog")) == 1 and not verdicts(tab).has("Jars")
  expect tab.count(css("dialog [role=alert]")) == 0
}

test "two tabs keep each other's takings out, even one that hasn't been heard of" {
  set_time_limit(120s)
  tab = open_a_jar()
  var theirs = stored_notebook(tab)
  name = each("java-loamchart", "java-ambertrace")
  theirs.causes[0].taken_out.push(name)
  tab.store(:local, "notebook", json.encode(theirs), is_heard: false)
  tab.click("Not this cause")
  expect verdicts(tab) == ["Taken out of", "Jars", "Return it"]
  expect unexplained_total(tab) == if name == "java-loamchart" { "839" } else { "838" }
}

test "a late taking out doesn't land on a new cause that has the same name and color" {
  set_time_limit(120s)
  tab = open_and_set_aside("maven", "Jars")
  tab.click("Shortlist (6)")
  tab.click("java-ambertrace")
  theirs = text_of([cause("Jars", 0, ["gzip"])])
  tab.store(:local, "notebook", theirs, is_heard: false)
  tab.click("Not this cause")
  expect tab.stored(:local, "notebook") == theirs and unexplained_total(tab) == "730"
  expect cause_figures(tab) == ["Jars", "199 failing"]

  // The row is as it was, so it says why. Once she's been told, the new cause is hers to change.
  expect tab.texts(css("dialog [role=alert]"))
    == ["Nothing changed, because another tab has given this name to a different cause."]
  tab.click("Not this cause")
  expect unexplained_total(tab) == "731"
  expect cause_figures(tab) == ["Jars", "198 failing", "1 taken out"]
  expect tab.count(css("dialog [role=alert]")) == 0
}

// The claims cover the rules. This covers the views, which have to remember what she was shown.
test "whatever has its name now, a change lands on the cause that she was shown, or on none" {
  set_time_limit(240s)
  button = each("Rename", "Not this cause", "Return it")
  taken_out: List<Text> = if button == "Return it" { ["java-ambertrace"] } else { [] }
  tab = open_with_saved(all_of_maven, [cause("Jars", 0, ["maven"], taken_out)])
  if button == "Rename" {
    begin_renaming(tab, "Jars", "Times")
  } else {
    tab.click(css(".packages .name", text: "java-ambertrace"))
  }

  // The package is in each of these groups. Her cause is away for a moment in between.
  (is_hers, color, slugs) = each(
    (true, Size(0), "gzip maven"),
    (false, Size(1), "maven"),
    (false, Size(0), "gzip maven.gzip"),
  )
  var expected = cause("Jars", color, slugs.words().list(), taken_out)
  is_heard = each(true, false)
  for theirs in [text_of([]), text_of([expected])] {
    tab.store(:local, "notebook", theirs, is_heard: is_heard)
  }

  tab.click(button)
  if is_hers {
    match button {
      "Rename" => expected.name = "Times"
      "Return it" => expected.taken_out = []
      else => expected.taken_out = ["java-ambertrace"]
    }
  }

  expect tab.stored(:local, "notebook") == text_of([expected])
}

test "a taking out is late if only the case of the name has changed, and the next click isn't" {
  set_time_limit(120s)
  tab = open_a_jar()
  theirs = text_of([cause("JARS", 0, ["maven"])])
  tab.store(:local, "notebook", theirs, is_heard: false)
  tab.click("Not this cause")
  expect tab.stored(:local, "notebook") == theirs and unexplained_total(tab) == "837"
  expect verdicts(tab) == ["Set aside under", "JARS", "Not this cause"]
  expect tab.count(css("dialog [role=alert]")) == 0 and not tab.has_text(css("body"), "nother tab")

  tab.click("Not this cause")
  expect cause_figures(tab) == ["JARS", "91 failing", "1 taken out"]
  expect unexplained_total(tab) == "838"
}

// Putting back

test "putting back doesn't erase a taking out that she hasn't been shown" {
  tab = open_with_saved(all_of_maven, [cause("Jars", 0, ["maven"])])
  theirs = text_of([cause("Jars", 0, ["maven"], ["java-ambertrace"])])
  tab.store(:local, "notebook", theirs, is_heard: false)
  tab.focus("Put back Maven from Jars")
  for _ in 0..2 { tab.press("enter") }
  expect tab.stored(:local, "notebook") == theirs
}

test "putting back isn't late if only the case of the name has changed" {
  tab = open_and_set_aside("maven", "Jars")
  tab.store(:local, "notebook", text_of([cause("JARS", 0, ["maven"])]), is_heard: false)
  tab.click("Put back Maven from Jars")
  expect cause_names(tab) == [] and unexplained_total(tab) == "929"
  tab.click("Undo")
  expect cause_names(tab) == ["JARS"] and unexplained_total(tab) == "837"
}

test "putting back from a cause whose rename wasn't saved gives way to another tab's rename" {
  set_time_limit(120s)
  tab = open_and_set_aside("maven", "Jars")
  tab.set_storage_full(true)
  begin_renaming(tab, "Jars", "Jar times")
  tab.click("Rename")
  expect warnings(tab) == [not_saved]
  tab.set_storage_full(false)
  tab.store(:local, "notebook", text_of([cause("Times", 0, ["maven"])]), is_heard: false)

  tab.click("Put back Maven from Jar times")
  expect cause_figures(tab) == ["Times", "92 failing"] and unexplained_total(tab) == "837"
  expect warnings(tab) == [dropped]
  expect tab.is_visible("Nothing was put back, because another tab has changed this cause.")
}

test "putting everything back doesn't erase a group that she hasn't been shown" {
  tab = open_with_saved(all_of_maven, [cause("Jars", 0, ["maven"])])
  tab.click("Put everything back")
  theirs = text_of([cause("Jars", 0, ["maven", "jam"])])
  tab.store(:local, "notebook", theirs, is_heard: false)
  tab.click("Put all back")
  expect tab.stored(:local, "notebook") == theirs
}

test "the question counts the causes that another tab adds, before it's asked or while it's open" {
  set_time_limit(120s)
  tab = open_with_saved("/?list=jam", causes_named(["Dates"]))
  is_heard = each(true, false)
  tab.store(:local, "notebook", text_of(causes_named(["Dates", "Paths"])), is_heard: is_heard)
  tab.click("Put everything back")
  expect tab.has_text(css("dialog"), "This removes 2 causes.")

  tab.store(
    :local,
    "notebook",
    text_of(causes_named(["Dates", "Paths", "Times"])),
    is_heard: is_heard,
  )
  if not is_heard { tab.click("Put all back") }
  expect tab.has_text(css("dialog"), "This removes 3 causes.") and tab.is_focused("Cancel")
  expect tab.count(css(".cause")) == 3
  tab.click("Put all back")
  expect tab.stored(:local, "notebook") == text_of([]) and tab.count(css("dialog")) == 0
}

test "the question is asked again after a rename that this tab hadn't heard of" {
  tab = open_and_set_aside("maven", "Jars")
  tab.click("Put everything back")
  expect not tab.has_text(css("dialog"), "Another tab has changed")
  theirs = text_of([cause("Times", 0, ["maven"])])
  tab.store(:local, "notebook", theirs, is_heard: false)
  tab.click("Put all back")
  expect tab.stored(:local, "notebook") == theirs and tab.is_focused("Cancel")
  expect tab.has_text(css("dialog"), "Another tab has changed your causes. This removes 1 cause.")

  tab.click("Put all back")
  expect unexplained_total(tab) == "929" and tab.count(css("dialog")) == 0
  tab.click("Undo")
  expect cause_names(tab) == ["Times"] and unexplained_total(tab) == "837"
}

test "the question speaks of another tab just while the causes differ from those at her click" {
  tab = open_with_saved("/?list=jam", causes_named(["Dates"]))
  tab.click("Put everything back")
  is_heard = each(true, false)
  for name in ["Times", "Dates"] {
    tab.store(:local, "notebook", text_of(causes_named([name])), is_heard: is_heard)
    if not is_heard { tab.click("Put all back") }
    expect tab.count(css("dialog")) == 1 and cause_names(tab) == [name]
    expect tab.has_text(css("dialog"), "Another tab has changed") == (name == "Times")
  }

  tab.click("Cancel")
  expect tab.count(css("dialog")) == 0 and cause_names(tab) == ["Dates"]
}

test "the question goes if she confirms after another tab has put everything back unheard" {
  tab = open_with_saved("/?list=jam", causes_named(["Dates"]))
  tab.click("Put everything back")
  tab.store(:local, "notebook", text_of([]), is_heard: false)
  tab.click("Put all back")
  expect tab.count(css("dialog")) == 0 and cause_names(tab) == [] and tab.is_disabled("Undo")
}

test "the question goes if another tab puts everything back, and doesn't return by itself" {
  tab = open_with_saved("/?list=jam", causes_named(["Dates"]))
  tab.click("Put everything back")
  expect tab.count(css("dialog")) == 1
  for names in [List<Str>(), ["Paths"]] {
    tab.store(:local, "notebook", text_of(causes_named(names)))
    expect tab.count(css("dialog")) == 0
  }
}

// Each group and each taking out, with its cause.
fn work_in(tab: BrowserTab) -> List<Text> {
  stored_notebook(tab).causes.flat_map(cause => {
    (cause.groups.map(it => it.slug()) + cause.taken_out).map(
      it => "{cause.name} {cause.color}: {it}"
    )
  })
}

test "whatever another tab has saved unheard, putting back loses only work that she was shown" {
  set_time_limit(240s)
  tab = open_with_saved(all_of_maven, [
    cause("Jars", 0, ["maven", "jam"]),
    cause("Dates", 1, ["maven"]),
  ])
  shown = work_in(tab)
  is_everything = each(false, true)
  if is_everything { tab.click("Put everything back") }

  // `is_clear` says that Maven can leave Jars without taking any new work with it.
  dates = cause("Dates", 1, ["maven"])
  (is_clear, theirs): (Bool, List<Cause>) = each(
    (true, [cause("Jars", 0, ["maven", "jam", "gzip"]), dates]),
    (true, [cause("Jars", 0, ["maven", "jam"], ["fenbox"]), dates]),
    (false, [cause("Jars", 0, ["maven", "jam"], ["java-ambertrace"]), dates]),
    (false, [cause("Times", 0, ["maven", "jam"]), cause("Jars", 1, ["maven"])]),
  )

  tab.store(:local, "notebook", text_of(theirs), is_heard: false)
  saved = work_in(tab)
  button = if is_everything { "Put all back" } else { "Put back Maven from Jars" }
  tab.click(button)
  lost = saved.filter(it => not work_in(tab).has(it))
  expect lost.all(it => shown.has(it))
  if is_clear and not is_everything {
    expect lost == ["Jars 0: maven"]
    return
  }

  // She's told why, and can go ahead now that she has been shown.
  expect lost == [] and tab.has_text(css("body"), "nother tab has changed")
  tab.click(button)
  expect if is_everything { work_in(tab) == [] } else { not tab.is_visible(button) }
}
