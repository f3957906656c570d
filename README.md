# What Failing Builds Share

A package browser for volunteers who check that software builds identically twice. It lists 4,000 made-up packages, and promotes the build tools, helpers and symptoms that go most with failure, alone or in pairs. Nine faults are planted in the archive, and the ranking has to find them without being told.

1. **Read the leads.** Point at one to see its packages on the map, or narrow the list to it. Back undoes a narrowing, and a link keeps it.
2. **See what differs.** Choose a file to list only the failures that differ in it.
3. **Set a group aside** under a suspected cause, and see what stands out next. Name a file to see how many packages its fix would make pass. Click a cause to rename it, or its group to list it again. Causes are saved in your browser.
4. **Open the shortlist** for up to three small packages per cause. Each shows how its two builds differ. If that shows a cause to be wrong for it, choose “Not this cause” to get the next one.

It's written in Stet, whose pages are experimental, and it has only been tried in Chromium. It has no server.

    stet run --watch    # serves the page, and needs Node 22.15 or later
    stet test           # some tests need Chromium
    stet prove
    stet release        # writes the site to site/dist

## What the owner has decided

- **“Put everything back” asks first,** in a dialog that says how many causes will go, and removes nothing until that's confirmed. The focus starts on Cancel. Cancel or Escape changes nothing, and leaves Undo as it was. Confirming can be undone. Putting back a single group doesn't ask.
- **A score is shown rounded toward zero,** and never as “−0”. So a facet in the sidebar is highlighted exactly when it shows 10 or more, and a lead says “may be chance” exactly when it shows less than 20. Gaps and rates are rounded to the nearest.
- **A rename that comes too late changes nothing.** If the cause has been renamed or removed, the dialog stays open with what was typed, and says “This cause was renamed or removed in another tab.” That holds even if this tab hadn't heard of the change.
- **A cause is the one that she was shown only if it has the same name and color, and at least one of the same groups.** That goes for Rename, “Not this cause” and “Return it”, whether or not this tab has heard of the change. The rule has a limit, since causes have no ids. One that's removed and made again with the same name and color and any of its old groups can't be told from the first, and hers counts as removed if all of its groups have been replaced.
- **A suggestion that begins with “Something” is never a name in use,** so accepting it always starts a new cause. Where it would be, it gets a space and the lowest number from 2 up that makes it new. Names are compared without their case or the space around them. Other suggestions get no number, since two groups that are offered the same one probably share a fix.
- **The dialog that sets a group aside says where it will go.** That's “Joins your cause” and the cause's name whenever the field holds one, and otherwise “Starts a new cause”, unless the field is blank.
- **Scores stay in hundredths of a point.** So one can fall up to two hundredths short of the formula. Maven in the whole list is 20.005 by the formula, but ranks as 19.99, and shows 19 and “may be chance”.
- **A file is a differing path with the package's name replaced by `*`,** such as `doc/*/manual.pdf`. “What differs” has a row for each that differs in any of the list's failures, with how many differ in it, and how many in it alone. The largest first count comes first, and ties go by path.
- **Narrowing to a file drops only failures:** those that don't differ in every file of the filter. Passing and untested packages stay, and the page says so. An unknown file in a link is skipped. Files are never scored, and are never leads.
- **A group that names files has only failures:** those that meet its facets and differ in all of its files. The filter's files go with a list or a lead that's set aside, and the dialog lets her choose one more. Groups that differ only in their files are different groups.
- **A failure “would pass” when every file that differs in it is accounted for.** A group accounts for the files that it names, in its own packages only. A cause that names a file shows how many would pass by its own groups, and the panel then shows how many would by all groups together. “Unexplained” still means under no cause.
- **If a cause alone would make some failures pass, its picks are the three smallest of those,** whatever other causes they're under.
- **A failure can be taken out of a cause,** by “Not this cause” in its details, which asks nothing. It's then no longer under that cause, whichever of the cause's groups it's in, now or added later. The groups don't change, and nor do the causes that any other package is under. “Return it” leaves everything as it was before. Each is one step of Undo, and changes nothing if another tab has removed or renamed the cause.
- **A cause shows “N taken out”,** with their names from A to Z on the panel, and at the end of its summary on the shortlist. With every failure taken out, it stays on the panel with 0 failing, and isn't on the shortlist.
- **A taking out is forgotten** once putting back leaves the cause no group that the package is in. Otherwise it lasts through a rename and a reload, and shows in other tabs.
- **Every change that isn't saved brings back the warning** “Your changes couldn't be saved on this device.”, however often she has dismissed it. Once there's room, her next change is saved, and the unsaved ones with it.
- **Another tab's save outranks unsaved changes.** This tab then shows what's saved, as soon as it hears and by its next change or Undo at the latest. It says “Changes that couldn't be saved here were dropped, because another tab has saved since.” until she dismisses that. Another tab's save always ends this tab's Undo.
- **No message lies over an open dialog's field or buttons.** Setting aside still says how many failures it set aside.
- **After “Put back”, the focus is on the causes panel itself,** where a second Enter or Space changes nothing.

## What the spec left open

- **Setting aside takes the whole group out of the list,** with its passing and untested packages, unless it names a file. Only failures that were taken out of its cause stay. Taking only its failures would make related facets look healthier than they are. Only failures lower the unexplained total.
- **A lead in a narrowed list is set aside along with the filter,** so "build path" under CMake is "CMake + build path". A group covers the whole archive, which is how two causes can overlap.
- **Counts are of the current list,** but the unexplained total is of the whole archive. The package table's own search and result filter change neither.
- **A symptom comes from a scan of one build,** so a passing package can show one. Otherwise every symptom would go perfectly with failure.
- **A score** is the failure rate with a facet minus the rate without it, in points, times n / (n + 30). Here n is the number of tested packages on the smaller side. A lead scores at least 10, and a pair has to outscore both of its halves. This ranks hunches, and isn't a test of significance.
- **An open dialog follows another tab's changes.** “Put everything back” asks again if the causes change in any way, and stops asking if there are none. A suggestion that hasn't been edited is renumbered. Rename gives its warning as soon as this tab hears of the change, and also stays open if another tab has taken the new name.
- **“Put back” removes only work that she was shown.** If this tab hadn't heard that the cause was renamed or replaced, or of a taking out that would be forgotten, nothing is put back, and the page says so.
- **The dialog's rows hold still** when a file is chosen there, so that she can switch to another. They count the group as it came, including failures that are set aside already. A list that's set aside with one more file stays open, to show what's left of it.
- **A file that's in the filter keeps its row,** which is marked, and choosing it again does nothing. Files are chosen from their rows, and aren't offered in the filter's field.
- **Listing a group that names files** makes it the filter, so the passing and untested packages that meet its facets are listed too.
- **A failure with no known difference never counts as “would pass”.** The made-up archive has none.
- **The shortlist's causes are in order of their failures,** and not of how many would pass.
- **A cause accounts for no file in a failure that's taken out of it,** in its own “would pass” figure or in the one for every cause.
- **The dialog's total follows the cause that's named.** If a group joins a cause, the failures that were taken out of it stay unexplained, and the dialog says how many.
- **A click in the details is late unless the cause still has the very same name,** while Rename ignores a change of case. It also changes nothing if the package has already been moved, or has left the cause's groups. The details then show how things stand, with no message. But if a different cause has taken the name, and so the row looks as it did, the row says that nothing changed. Her next click there is for the new cause.
- **More than ten names are folded** on the panel. After “Not this cause” or “Return it”, the focus goes to the button that reverses it.
- **Storage that's cleared or damaged isn't another tab's save,** so unsaved changes are kept, and saved with the next. The warning about them goes by itself once nothing is unsaved, as after an Undo back to what's saved.
- **While a dialog is open, the two warnings keep to a strip below it,** where they can be dismissed. Passing messages are hidden meanwhile, so that the dialog doesn't move when one times out. Stet's own notices, such as the one after a panic, aren't moved.
- **If the saved causes can't be read,** the page says so and starts with none. At the next save, their text is kept in the browser's storage as "notebook.unread". That includes a saved file that the page doesn't know. A release from before files ignores them, and so reads such a group as a wider one. One from before takings out ignores those, and drops them at its next save.

## The rules, and how they're checked

These rules are proved for any packages and causes, except where a line says “only tested”. The proofs are about the functions that work out the answers, mostly in site/src/rules. Showing and saving those answers is only tested.

A package is “under” a cause if it's in one of the cause's groups and hasn't been taken out. The claims have their own definitions of that, of being in a group and of being in the list, which share no code with the page.

**The list and its counts**

- The list has just the packages that meet the filter. Those that are set aside are left out, unless she chooses to include them. The filter's files drop only failures.
- Every lead and every ranked facet has its exact failing and passing counts in the list that it's given, both with it and without it. An untested package changes none of those counts.
- Narrowing to a lead keeps the filter, and gives a list with the lead's “With” counts.
- The map marks as many squares as the list has packages, and lights as many as are both listed and in the lead.

**Files**

- “What differs” has one row for each file that a failure differs in, and no other. Both of its counts are exact, and the rows go by the first count and then by path.
- Narrowing to a row leaves exactly as many failures as the row said, and drops no passing or untested package.
- A group that names files has just the failures that meet its facets and differ in all of them. Groups are the same only if their files are.
- A cause's “would pass” figure counts a failure, once, just when the cause accounts for every file that differs in it. The figure for all causes together is counted in the same way. There's a figure just when one of the groups names a file.
- A cause's figure is no more than its failures, or than the figure for all causes. That in turn is no more than the number explained.
- With no file, a group or a filter goes by its facets alone, and nothing would pass. That the page's figures are then the same as before files is only tested.

**Leads and facets**

- A score follows the formula above, to within two hundredths of a point. More evidence for the same positive gap never scores less.
- A score is written as 10 or more just when it's enough for a lead, and as 20 or more just when it's enough to lose the label “may be chance”. It has a minus sign only at −1 or below. That the page draws the highlight and the label to match is only tested.
- The leads are just the facets that score at least 10, and the pairs that do and also outscore both halves. Each comes once, in order of score.
- A lead has a larger share of the failures than of the passes, and more than three tested packages on each side.
- The sidebar's facets are those that some of the list has and some lacks, each once, in order of score.

**Causes and the unexplained total**

- The unexplained total is the number of failures under no cause, so one that's under several is subtracted once. It's also the number of failures in the unfiltered list, while what's set aside is left out.
- A cause's count is of the failures in any of its groups, each once, less those that are taken out. The number “under more than one cause” is of those under two or more, and if there are none, the causes' counts add up to the number explained.
- Setting a group aside puts it under the cause that's named, and changes no other. The group's packages leave the list, apart from any that were taken out of that cause, and no others do. The total falls by exactly the number that's worked out for the dialog.
- Putting back a group takes just that group from just that cause, which goes if it has no other. No package of the archive that's outside the group comes back.
- Renaming changes only the name of the cause that she was shown. It's refused, and changes nothing, just when that cause has gone or another has the new name.
- A rename, a taking out or a return changes no cause unless it has the name and color of the one that she was shown, and one of its groups. That the dialogs remember which one she was shown is only tested.
- The check before “Put back” passes only for the cause that she was shown, and only if every taking out of it that she wasn't shown is kept. That the page makes the check, and that it passes when nothing is at stake, is only tested.
- Setting aside, putting back and renaming never give two causes the same name.
- Accepting a suggestion that begins with “Something” adds a new cause, and changes no other. If it needs a number, it gets the lowest that's free. That the suggestion keeps up with another tab's causes is only tested.
- “Put everything back” runs only after a yes in a confirmation dialog. This rests on Stet's experimental model of pages, and says nothing of other ways to lose a cause.
- Once a save has been parsed, its causes are kept as they are, unless an edit by hand gave two the same name. Even then, no name is kept twice, and the same packages are set aside. How that's done is only tested: the two are joined, or the second is numbered if their takings out differ.

**Taking a package out**

- Taking out works just when the package fails and is under the cause that she was shown. It's then not under that cause, and nothing else about the causes changes. Returning works just when it's taken out of that cause. Otherwise neither changes anything.
- Neither changes which causes any other package is under. Packages are told apart by name, and that the archive has no name twice is only tested.
- Taking a package out and then returning it leaves the causes exactly as they were.
- Setting a group aside and renaming keep every taking out. Putting back keeps just those whose package is in one of the cause's remaining groups.
- The packages that are listed as taken out of a cause are just those that are, in order of name, and the shortlist has their exact count.

**The shortlist**

- Every pick fails, and is under the cause that it's listed for, or under none if it's listed as unexplained.
- A cause's picks are the three smallest of the failures that would pass with its fix alone, or all of those if there are fewer. If there are none, they're picked in the same way from its failures that have no other cause, or failing that, from all of its failures. None is picked twice for a cause.
- Each cause that has a failure is listed with its exact count, and so are the unexplained failures. One that names a file also has its exact “would pass” figure.

**Where the proofs stop**

- They cover calls that return. A score's arithmetic could overflow at tens of millions of packages.
- They don't show that her work is kept. Saving, Undo and two tabs at once are only tested. site/src/saving.tests walks two tabs through changes, failed saves and saves that go unheard, and after each step compares the storage, the causes, Undo and the warnings with a plain model. A browser has no lock on its storage, so if two tabs save within a few milliseconds, one change can still be lost.
- They don't cover what browsing.stet, notes.stet and the views pass to the rules, or what's drawn from the answers. site/src/model.tests checks that. It narrows and sets aside, with and without files, and takes out, returns, puts back, undoes and reloads. After each step it compares the totals, causes, takings out, “would pass” figures, leads, facet counts and tables with a plain model. It ends by comparing the shortlist.

These are only tested too:

- What putting everything back does, where the focus goes after putting back, addresses, finding a facet by its name, the words of a suggested name and the made-up archive.
- Choosing a file in the dialog, and that a package's diff shows each file under its own path.
- Which packages get “Not this cause” and “Return it”, where the focus goes after them, and that a late click saves nothing.
- What the dialogs say, where their focus starts, that no message covers them, and that Rename stays open when it's refused.
- The order of the shortlist's causes, and that each comes once.
- The order and colors of the map's squares, how rates, gaps and negative scores are rounded, and how numbers and groups are written.
- That the table's search and result filter change no counts.

No rule is left to a check at run time.

## The code

In site/src, rules/ has the plain functions and their claims, and archive/ makes up the packages. rules/files.stet lists the files that can differ, whose names are in links and saved causes. Takings out are saved by package name, so the archive's names have to stay as they are. browsing.stet and notes.stet hold the state, and views/ draws it. Every change to the causes goes through `save` in notes.stet, which gives the warning if it fails.

The page uses Stet's look, data table, diff view, undo, icons, dialogs, toasts, tabs, tooltips and MultiSelect. It leaves these parts out:

- extra/data_table isn't used for a lead's four counts. They're a fixed grid with row headings, which shouldn't be sorted or turned into cards.
- A cause is named in a plain field, and not a combobox. The field starts with a suggestion, so earlier causes are buttons that stay in view.
- The storage slot's own warning is turned off, since it stays away once it's dismissed. The warnings are toasts.
- The names that are taken out of a cause fold in the browser's own `<details>`. They're a few words in a row, and not a table.
- There's no use for extra/sortable, since the counts decide each order, or for extra/panes, since the columns stack on a small screen.
