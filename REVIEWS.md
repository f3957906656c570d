# Reviews

## 2027-01-08, at 8f2df75

I found one bug, which loses saved causes, but only after a save has failed. I found no wrong figure.

### Bug: after a failed save, Undo erases what another tab has saved

1. With no saved causes, set the list Maven aside as “Jars” in tab A.
2. Fill the site's local storage. In A, open java-ambertrace and choose “Not this cause”. The page says “Your changes couldn't be saved on this device.”
3. Free the storage. Open tab B, and set the list Sphinx aside as “Dates”. That's saved, and B shows Jars and Dates, with 592 unexplained. A still shows only Jars.
4. Click Undo in A.

**The right answer:** Dates is still saved. The ticket makes a taking out one step of Undo, so Undo should reverse that and nothing else, or else do nothing. When no save has failed, another tab's change disables Undo for just this reason.

**What it did:** Dates went from both tabs and from storage, with no message, and A's warning went too. B's Undo was disabled, and no copy was left under any key. After a reload, both tabs had only Jars and 837 unexplained.

Between steps 3 and 4, a further “Not this cause” in A still says that it couldn't be saved, though there's room. That one leaves Dates alone.

I saw this in Chromium, on the released site with its storage really full. It also fails as a test in site/src/notes.tests:

    first = open_tab("/")
    first.set_storage_full(true)
    set_aside_as(first, "Sphinx", "Dates")
    first.set_storage_full(false)
    second = open_tab("/")
    set_aside_as(second, "CMake + build path", "Paths")
    first.click("Undo")
    second.reload()
    expect second.texts(css(".cause h3")) == ["Paths"]  // It's [].

### For the owner to decide

I saw each of these. They may be deliberate, but could hurt a volunteer.

- **A late rename can land on a different cause.** Open Rename on Jars (Maven) and type “Jar times”. In another tab, rename Jars to “Times”, and then Dates (Sphinx) to “Jars”. The dialog gives no warning, and renames the Sphinx cause. README.md only promises a refusal if no cause has the old name.
- **So can a late “Not this cause”,** as README.md says. With java-ambertrace open under Jars (Maven), I replaced the saved cause by a new Jars (gzip), without the tab hearing of it. The click took the package out of the new one, though the ticket says that it changes nothing if the cause was removed. A tab usually hears at once, so this should be rare.
- **Pressing Enter twice on “Put back” can remove two causes.** With Jars (Maven) and then Dates (Sphinx), the first press leaves the focus on Dates's button. A second press, 0.12 s later, removes Dates. A double click, a double tap and a held key each remove only one. Undo is the only way back.
- **Going back to an older release loses work without a word,** as README.md says. The release before takings out dropped java-ambertrace's at its next save. The one before files turned “Maven + java/*.jar” (83 failing) into “Maven” (92), and it stayed so on today's release. A tab that was merely left open on the release before takings out refused to save, and said so.
- **One unreadable part hides every cause.** A save that's cut short, or has one unknown file, opens with a warning and no causes. The text is kept in storage, but the page neither says so nor offers it back.
- **Two causes can look the same.** “Build dates” with one space and with two are different causes that are drawn alike. A cause can also be named “Still unexplained”, which gives the shortlist that heading twice.

### What I tried

All of this was in Chromium, on the site that `stet release` wrote.

- **The figures,** against a separate model in Python, for 210 random steps in two tabs. The steps set aside with and without files, took out, returned, put back, renamed, undid and reloaded. After each, the panel, the list's totals, the top four leads, the facets' counts, “What differs” and the picks all agreed.
- **Doing things twice:** double clicks, double taps, repeated and held keys, 131 steps of Undo, and the fold at 10 and 11 names.
- **Saved work:** damaged and hand-edited saves, full storage, restarting the browser, leaving the page and coming Back, and two older releases.
- **Odd input:** names with markup, emoji and combining accents, contradictory and malformed links, Back with a dialog open, the table's search and last page, the copied text, and a screen 320 px wide.
- **Size:** with 61 causes, one of which had all 929 failures taken out, taking out and putting back each took about 0.4 s.

## 2027-01-08, at dbd8f29

The code is the same as in the review above, so I looked where that one didn't. I found one more bug, which also loses causes only after a save has failed. I found no wrong figure.

### Bug: once its warning is dismissed, a tab can lose all later work without a word

1. With no saved causes, set the list Maven aside as “Jars” in tab A.
2. Fill the site's local storage. In A, set aside the top lead, Sphinx + date stamp. The page says “Your changes couldn't be saved on this device.”
3. Click Dismiss on that warning, and free the storage.
4. Open tab B, and set the list Jam aside as “Users”. That's saved.
5. In A, set aside the top lead twice more: CMake + build path, and then pdfTeX.
6. Reload A.

**The right answer:** step 5's causes are saved, or else A says that they aren't. There's room for them, she has put right what the warning was about, and the page says “Your causes are saved in this browser.” Without step 4, A does save again once there's room.

**What it did:** step 5 gave no warning, only “Set aside 158 more failures.” and “Set aside 92 more failures.” A showed four causes and 405 unexplained. After the reload it had only Jars and Users, with 831 unexplained. The other three causes were gone, with no message and no copy in storage.

This starts like the bug above, but needs no Undo, and it's this tab's work that's lost. I saw it in Chromium, on the released site with its storage really full. It also fails as a test in site/src/notes.tests:

    first = open_tab("/")
    first.set_storage_full(true)
    set_aside_as(first, "Sphinx", "Dates")
    first.click(css("[role=alert] button"))
    first.set_storage_full(false)
    second = open_tab("/")
    set_aside_as(second, "pdfTeX", "IDs")
    set_aside_as(first, "CMake + build path", "Paths")
    is_warned = first.texts(css("[role=alert]")).any(it => it.contains("saved"))
    first.reload()
    expect is_warned or first.texts(css(".cause h3")).has("Paths")  // There's only IDs.

### For the owner to decide

I saw each of these. They may be deliberate, but could hurt a volunteer.

- **A dismissed warning stays away while saves go on failing,** even with one tab. In a browser that blocks site data, I dismissed it after the first cause. Two more were announced as set aside with no warning, and a reload lost all three. It only comes back if a save works and a later one fails.
- **On a phone, a toast can cover the next dialog's buttons.** At 390 × 664, set aside the top lead and open the next one at once. “Set aside 182 more failures.” lies over Cancel and Set aside for several seconds, and a tap on Set aside does nothing.
- **Typing “make” and Enter adds CMake if Make is in the filter already,** which leaves an empty list. Enter in the empty field adds Autotools. The chips show what was added.
- **The released site is blank in a subfolder,** such as /x/y/. That's Stet's default, but README.md doesn't say that it has to be at the top of its host.

### What I tried

All of this was in Chromium, on the site that `stet release` wrote.

- **Stale figures:** 260 random steps, with Back, Forward, the filter's chips, “Include set aside” and both screens among the changes to causes. After each, I compared the page with a fresh load of its address: the map, the package table, the top leads and facets, the files, the panel and the shortlist. They always agreed, and the total always fell as the dialog had promised.
- **A second tap that lands on something else:** at 14 screen sizes, I found which controls lie under the dialogs' buttons. On a phone, Close can be over Undo, and Rename over Put back. A double tap on either did no harm, and a held Enter set nothing aside.
- **Storage:** blocked, full, and unreadable twice over or while full. The unreadable text was kept each time. Undo still reversed “Put everything back” after Back, a frozen tab, and a second tab that only looked.
- **Typing:** the filter's field, editing in the middle of a name, an input method, and a selection dragged out of the dialog. Names with a null, half of a surrogate pair, invisible characters or 20,000 letters did the other causes no harm.
- **Reading:** a diff for each of the ten files, the side-by-side layout, and the table's sorting and search.
- **Other setups:** plain HTTP, dark mode, forced colors, print styles and a phone on its side. With the processor slowed six times, the page loaded in about 2 s.
