# What Failing Builds Share

A package browser for volunteers who check that software builds identically twice. It lists 4,000 made-up packages, and promotes the build tools, helpers and symptoms that go most with failure, alone or in pairs. Nine faults are planted in the archive, and the ranking has to find them without being told.

1. **Read the leads.** Point at one to see its packages on the map, or narrow the list to it. Back undoes a narrowing, and a link keeps it.
2. **Set a group aside** under a suspected cause, and see what stands out next. Click a cause to rename it, or its group to list it again. Causes are saved in your browser.
3. **Open the shortlist** for up to three small packages per cause. Each shows how its two builds differ.

It's written in Stet, whose pages are experimental, and it has only been tried in Chromium. It has no server.

    stet run --watch    # serves the page, and needs Node 22.15 or later
    stet test           # some tests need Chromium
    stet prove
    stet release        # writes the site to site/dist

## What the spec left open

- **Setting aside takes the whole group out of the list,** with its passing and untested packages. Taking only its failures would make related facets look healthier than they are. Only failures lower the unexplained total.
- **A lead in a narrowed list is set aside along with the filter,** so "build path" under CMake is "CMake + build path". A group covers the whole archive, which is how two causes can overlap.
- **Counts are of the current list,** but the unexplained total is of the whole archive. The package table's own search and result filter change neither.
- **A symptom comes from a scan of one build,** so a passing package can show one. Otherwise every symptom would go perfectly with failure.
- **A score** is the failure rate with a facet minus the rate without it, in points, times n / (n + 30). Here n is the number of tested packages on the smaller side. A lead scores at least 10, and a pair has to outscore both of its halves. This ranks hunches, and isn't a test of significance.

## The rules, and how they're checked

These are proved of the functions in site/src/rules, for any packages and causes. The proofs cover calls that return, and a score's arithmetic could overflow at tens of millions of packages.

- Every lead and every ranked facet has its exact failing and passing counts, both with it and without it.
- An untested package changes none of those counts.
- The unexplained total is the number of failures under no cause, so one that's under two is subtracted once.
- Setting a group aside covers its packages and no others, and lowers the total by just the failures that weren't covered before. Renaming a cause covers nothing more or less.
- Leads and facets are in order of score. No facet that scores 10 is left out of the leads, and nor is such a pair if it outscores both halves.
- A lead has a larger share of the failures than of the passes, and more than three tested packages on each side. More evidence for the same positive gap never scores less.
- Of the candidates that it's given, the shortlist picks only failures, and passes over no smaller one.

These are only tested:

- Which packages a group matches, and so which are in the list or under a cause.
- That the score follows the formula above, and that weak facets and pairs are left out of the leads.
- Which facets the sidebar offers, and which packages are the shortlist's candidates.
- Putting back, Undo, saving, addresses, suggested names and the made-up archive.
- All that's drawn. Page tests read back the counts, bars, totals, map, table and shortlist.

## The code

In site/src, rules/ has the plain functions and their claims, and archive/ makes up the packages. browsing.stet and notes.stet hold the state, and views/ draws it.

The page uses Stet's look, data table, diff view, undo, icons, dialogs, toasts, tabs, tooltips and MultiSelect. It leaves these parts out:

- extra/data_table isn't used for a lead's four counts. They're a fixed grid with row headings, which shouldn't be sorted or turned into cards.
- A cause is named in a plain field, and not a combobox. The field starts with a suggestion, so earlier causes are buttons that stay in view.
- There's no use for extra/sortable, since the counts decide each order, or for extra/panes, since the columns stack on a small screen.
