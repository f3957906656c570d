# What Failing Builds Share

This is a web page for volunteers who check that software builds identically twice. A package fails when its two builds differ. The page lists 4,000 made-up packages, and promotes the build tools, helpers and symptoms that go most with failure. A volunteer sets a group aside under a suspected cause, sees what stands out next, and ends with a few small packages to investigate. Nine faults are planted in the archive, and the ranking has to find them without being told.

The page has no server, and saves her causes in her browser. It's written in Stet, whose pages are experimental, and it has only been tried in Chromium.

The functions that work out its counts, its ranking, its shortlist and each change to the causes are proved for any packages and causes. Showing their answers, saving, Undo and working in two tabs are only tested. The rules below say which is which.

## Running it

    stet run --watch    # serves the page, and needs Node 22.15 or later
    stet test           # some tests need Chromium
    stet prove
    stet release        # writes the site to site/dist

The released site has to be at the top of its host. In a subfolder, it's blank.

## An example

1. Run `stet run --watch`, and open http://127.0.0.1:8080. With no saved causes, the page says “929 of 929 failures unexplained”.
2. Read the first lead, Sphinx + date stamp, which scores 63. With both of those, 182 packages fail and 9 pass. Of the rest, 747 fail and 2,697 pass.
3. Click “Set aside…” on that lead. The dialog suggests the name “Build dates from Sphinx”, and shows “929 → 747”. Click “Set aside”.
4. The first lead is now CMake + build path. Click its “Set aside…”, and choose the file `lib/*.so`. The dialog shows “747 → 591”, since 4 of the group's 160 failures are set aside already. Click “Set aside”, and the panel says that 139 would pass.
5. Click “Shortlist (9)” to see the packages below. Click any of them to see how its two builds differ.

| Cause | Failures | Packages to start with |
|-|-|-|
| Build dates from Sphinx | 182 | python-wrenmesh, rookmesh, python-mintcraft |
| Build paths from CMake | 160 | libcopperlink, libcoppercast, librowanframe |
| Still unexplained | 591 | python-plumpath, java-loamchart, node-fernclock |

## The rules

### The list and its counts

A *facet* is a build tool, a helper or a symptom. A symptom comes from a scan of one build, so a passing package can show one. Otherwise every symptom would go perfectly with failure.

These rules are proved:

- The list has just the packages that meet the filter. Those that are set aside are left out, unless she chooses to include them.
- Every lead and ranked facet has its exact failing and passing counts in the list that it's given, both with it and without it. An untested package counts as neither.
- Narrowing to a lead keeps the filter, and gives a list with the lead's “With” counts.
- The map marks as many squares as the list has packages. When she points at a lead, it lights as many as are both listed and in that lead.

These are only tested:

- Counts are of the current list, but the unexplained total is of the whole archive. The package table's own search and result filter change neither.
- The filter is in the address, so Back undoes a narrowing and a link keeps it. An unknown file in a link is skipped.

### Scores and leads

A *score* is the failure rate with a facet minus the rate without it, in points, times n / (n + 30). Here n is the number of tested packages on the smaller side. It ranks hunches, and isn't a test of significance.

Scores are kept in hundredths of a point, so one can fall up to two hundredths short of the formula. Maven in the whole list is 20.005 by the formula, but ranks as 19.99, and shows 19 and “may be chance”.

These rules are proved:

- A score follows the formula that closely, and more evidence for the same positive gap never scores less.
- The *leads* are just the facets that score at least 10, and the pairs that do and also outscore both halves. Each comes once, in order of score.
- A lead has a larger share of the failures than of the passes, and more than three tested packages on each side.
- The sidebar has the facets that some of the list has and some lacks, each once, in order of score.
- A score is written as 10 or more just when it's enough for a lead, and as 20 or more just when it's enough to lose the label “may be chance”. It has a minus sign only at −1 or below.

These are only tested:

- The sidebar highlights a facet just when it shows 10 or more, and a lead says “may be chance” just when it shows less than 20.
- Scores are shown rounded toward zero, while gaps and rates are rounded to the nearest.

### Files

A *file* is a differing path with the package's name replaced by `*`, such as `doc/*/manual.pdf`. Files are never scored, and are never leads.

These rules are proved:

- “What differs” has one row for each file that any of the list's failures differs in, and no other. The row has exact counts of those that differ in it, and in it alone. The largest first count comes first, and ties go by path.
- A filter's files drop only the failures that don't differ in all of them. So narrowing to a row leaves as many failures as it said, and every passing and untested package.
- A group that names files has just the failures that meet its facets and differ in all of its files. One that names none goes by its facets alone. Groups that differ only in their files are different groups.

These are only tested:

- Files are chosen from their rows, and not in the filter's field. The page then says that passing and untested packages stay.
- A file that's in the filter keeps its row, which is marked, and choosing it again does nothing.
- A package's details show each difference under its own path.

### Causes and their figures

A *cause* has a name, a color and some groups. A package is *under* a cause if it's in one of those groups and hasn't been taken out. A group covers the whole archive, so two causes can overlap. Names are compared without their case or the space around them.

A group *accounts for* the files that it names, in its own packages only, and not in one that's taken out of its cause. A failure *would pass* when every file that differs in it is accounted for. One with no known difference never would, though the made-up archive has none.

These rules are proved:

- The unexplained total is the number of failures under no cause, so one that's under several is subtracted once. It's also the number of failures in the unfiltered list, while what's set aside is left out.
- A cause's count is of the failures under it, each once. The number “under more than one cause” is exact, and if it's zero, the causes' counts add up to the number explained.
- A cause's “would pass” figure counts the failures that would pass by its own groups, each once. The panel's figure does so for all groups together. Each has a figure just when one of those groups names a file.
- A cause's figure is no more than its failures, or than the panel's figure. That in turn is no more than the number explained.
- No change gives two causes the same name.

### Setting a group aside

A group leaves the list with its passing and untested packages, unless it names a file. Taking only its failures would make related facets look healthier than they are.

These rules are proved:

- The group goes under the cause that's named, and no other cause changes. Its packages leave the list, apart from any that were taken out of that cause, and no others do. The total falls by exactly the number that's worked out for the dialog.
- A suggested name that begins with “Something” is never in use, so accepting it starts a new cause. If need be, it gets a space and the lowest free number from 2 up.

These are only tested:

- A lead is set aside along with the filter and its files, so “build path” under CMake is “CMake + build path”.
- The dialog lets her choose one more file. Its rows hold still meanwhile, since they count the group as it came, including failures that are set aside already. A list that's set aside with one more file stays open, to show what's left of it.
- Other suggestions get no number, since two groups that are offered the same name probably share a fix. A suggestion that she hasn't edited is renumbered if another tab takes it.
- The dialog says “Joins your cause” and the cause's name whenever the field holds one. Otherwise it says “Starts a new cause”, unless the field is blank.
- The dialog's total follows the cause that's named, and it says how many failures will stay unexplained because they were taken out. Afterward, the page says how many it set aside.
- Clicking a group on the panel makes it the filter. So even if it names files, the passing and untested packages that meet its facets are listed.

### The cause that she was shown

Another tab may change a cause while she's looking at it. A cause is *hers*, the one that she was shown, only if it has the same name and color, and at least one of the same groups. If none has, hers has *gone*. Renaming and putting back ignore a change in the name's case, but taking out and returning don't.

Causes have no ids, so this rule has a limit. One that's removed and made again with the same name and color and any of its old groups can't be told from the first. And hers counts as gone if all of its groups have been replaced.

It's proved that renaming, taking out, returning and putting back a group change no cause but hers. It's only tested that the page remembers which one she was shown. For Rename and a package's details, it does so whether or not this tab has heard of the other's change.

### Renaming

It's proved that renaming changes only her cause's name. It's refused, and changes nothing, just when that cause has gone or another has the new name.

The dialog, which opens when she clicks a cause's name, is only tested. After a refusal it stays open with what was typed. If her cause has gone, it says “This cause was renamed or removed in another tab.” as soon as this tab hears of that, and at the latest when she clicks Rename.

### Taking a failure out

If a cause is wrong for one failure, “Not this cause” in its details takes it out, and “Return it” reverses that.

These rules are proved:

- Taking out works just when the package fails and is under her cause. It's then not under that cause, whichever of the cause's groups it's in, now or later. Returning works just when it's taken out of her cause. Otherwise neither changes anything.
- Neither changes the groups, or which causes any other package is under. Taking a package out and returning it leaves the causes exactly as they were.
- A taking out lasts through setting aside and renaming. Putting back forgets it just when the cause has no group left that the package is in.
- The packages that are listed as taken out of a cause are just those that are, from A to Z, and the shortlist has their exact count.

These are only tested:

- Only a failure gets the buttons. Neither asks first, each is one step of Undo, and the focus then goes to the button that reverses it.
- A cause shows “N taken out” on the panel, where more than ten names are folded, and at the end of its summary on the shortlist. With every failure taken out, it stays on the panel with 0 failing, and leaves the shortlist.
- A refused click saves nothing, and the details show how things stand, with no message. But if a different cause has taken the name, and so the row looks as it did, the row says that nothing changed. Her next click there is for the new cause.
- Packages are told apart by name, and the archive has no name twice.

### Putting back

These rules are proved:

- “Put back” takes just that group from just her cause, which goes if it has no other. No package of the archive that's outside the group comes back.
- It removes only work that she was shown. It's refused, and changes nothing, just when her cause has gone or it would forget a taking out that she wasn't shown.
- “Put everything back” removes every cause, and is refused just when the causes differ from those that it's told she was shown.
- It runs only after a yes in a confirmation dialog. This rests on Stet's experimental model of pages, and says nothing of other ways to lose a cause.

These are only tested:

- “Put back” doesn't ask first, and says so if it's refused. The focus is then on the causes panel itself, where a second Enter or Space changes nothing.
- “Put everything back” says how many causes will go, and starts with the focus on Cancel. Cancel or Escape changes nothing, not even Undo, and confirming can be undone.
- It asks again if another tab changes the causes in any way, and stops asking if none is left.

### The shortlist

These rules are proved:

- Each cause that has a failure is listed with its exact count, and so are the unexplained failures. A cause that names a file also has its exact “would pass” figure.
- Every pick fails, and is under the cause that it's listed for, or under none if it's listed as unexplained. None is picked twice for a cause.
- A cause's picks are the three smallest of the failures that would pass with its fix alone, whatever other causes they're under, or all of those if there are fewer. If there are none, they're picked in the same way from its failures that have no other cause, or failing that, from all of its failures.

It's only tested that each cause comes once, in order of its failures, and not of how many would pass.

### Saving and Undo

It's proved that once a save has been parsed, its causes are kept as they are, unless an edit by hand gave two the same name. Even then, no name is kept twice, and the same packages are set aside.

Nothing proves that her work is kept. These rules are only tested:

- Her causes and takings out last through a reload, and show in other tabs.
- Two saved causes with one name are joined, or the second is numbered if their takings out differ.
- If the saved causes can't be read, as when they name an unknown file, the page says so and starts with none. At the next save, their text is kept in the browser's storage as “notebook.unread”.
- Every change that isn't saved brings back the warning “Your changes couldn't be saved on this device.”, however often she has dismissed it. Once there's room, her next change is saved, and the unsaved ones with it. The warning goes by itself once nothing is unsaved.
- Another tab's save always ends this tab's Undo, and outranks its unsaved changes. This tab shows what's saved as soon as it hears, and by its next change or Undo at the latest. It says “Changes that couldn't be saved here were dropped, because another tab has saved since.” until she dismisses that.
- Storage that's cleared or damaged isn't another tab's save, so unsaved changes are kept, and saved with the next.

A browser has no lock on its storage, so if two tabs save within a few milliseconds, one change can still be lost. Older releases lose work too. One from before files ignores them, and so reads such a group as a wider one. One from before takings out ignores those, and drops them at its next save.

### Messages

It's only tested that none of the page's messages lies over an open dialog's field or buttons. The two warnings keep to a strip below the dialog, where they can be dismissed. Passing messages are hidden meanwhile, so that the dialog doesn't move when one times out. Stet's own notices, such as the one after a panic, aren't moved.

## Where the proofs stop

The claims have their own definitions of being in a group, under a cause and in the list, which share no code with the page. No rule is left to a check at run time.

The proofs cover calls that return, and a score's arithmetic could overflow at tens of millions of packages. They don't cover what the page passes to the rules, or what it draws from their answers. Two tests compare that with plain models after every step of a walk:

- site/src/model.tests narrows, sets aside, takes out, returns, puts back, undoes and reloads. It compares the panel, the leads, the facets and the tables, and at the end, the shortlist.
- site/src/saving.tests takes two tabs through failed saves and saves that go unheard. It compares the storage, the causes, Undo and the warnings.

Tests alone also cover the made-up archive, finding a facet by its name, the words of a suggested name, what the dialogs say and where their focus starts, the order and colors of the map's squares, and how numbers and groups are written.

## The code

The code is in site/src.

- rules/ has the plain functions and their claims. The names in rules/files.stet are in links and saved causes.
- archive/ makes up the packages. Takings out are saved by package name, so those names mustn't change.
- browsing.stet holds the list that she's looking at. notes.stet has every change to the causes, and Undo, and saving.stet keeps them in the browser.
- views/ draws the page.

A module's tests are beside it. Three files cover several modules: late_changes.tests has the changes that come after another tab's, messages.tests has the toasts, and model.tests has the walks above. The page's tests share helpers.tests. A spec function or a test's model may look like a copy of the code that it checks, and has to be kept apart from it.

The page uses Stet's look, data table, diff view, undo, icons, dialogs, toasts, tabs, tooltips and MultiSelect. It leaves these parts out:

- extra/data_table isn't used for a lead's four counts. They're a fixed grid with row headings, which shouldn't be sorted or turned into cards.
- A cause is named in a plain field, and not a combobox. The field starts with a suggestion, so earlier causes are buttons that stay in view.
- The storage slot's own warning is turned off, since it stays away once it's dismissed. The warnings are toasts.
- The names that are taken out of a cause fold in the browser's own `<details>`. They're a few words in a row, and not a table.
- There's no use for extra/sortable, since the counts decide each order, or for extra/panes, since the columns stack on a small screen.
