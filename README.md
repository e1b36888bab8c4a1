# Why Is This Still Alive

A web page that explores a memory snapshot. It follows references back to their roots, and shows how
much would be freed by cutting any of them. It has no server, and nothing that you paste leaves the
browser. It's written in Stet, whose pages are experimental, and has only been tried in Chromium.

    stet run --watch    # serves it on port 8080, with Node 22.15 or later
    stet test           # runs the tests, some of them in Chromium
    stet prove          # proves the claims
    stet release        # writes the site to site/dist

## Using it

Open one of three made-up leaky apps, or paste a snapshot of your own.

- **Press an object** to center it. You see what holds it, what it holds, and its shortest chain from
  a root.
- **Press a reference** to cut it, and again to restore it. Each says beforehand what it would free,
  and pointing at it marks that on the memory map.
- **Press "Free it"** to make the fewest cuts that free the centered object.
- **Press ?** for what the words mean, and for the shortcuts.

A snapshot has a line for each object and for each reference, in any order.

    # name size [type] [root]
    window  48kB   Window root
    cache   2kB    Map
    photo   4.5MB  "Decoded image"

    # holder -> held [label] [weak]
    window -> cache
    cache  -> photo  entry
    window -> photo  current weak

## The rules

1. A weak reference never keeps an object alive.
2. An object's retained size is exactly its own bytes, plus those of everything that's reachable only
   through it.
3. Cutting a reference frees nothing that still has another strong route from a root.

Where SPEC.md is silent, the page does this:

- What's unreachable before any cut is *garbage*, and never counts as freed. A freed or garbage
  object shows its own size, and no retained size.
- Retained sizes, chains and savings all take the cuts so far into account.
- Two references between the same objects are two routes, and are cut separately.
- A snapshot is refused whole if a line has a mistake, a name is repeated or unknown, or it has no
  root. Names are case-sensitive. A kB is 1,000 bytes, and a KiB is 1,024.
- The snapshot, the cuts and the centered object outlast a reload, if they fit in the browser's
  storage, but not the tab. Opening another snapshot, or an edited one, drops the cuts.

## What's proved

These hold for every snapshot and every set of cuts. The definitions that they rest on are in
[heap.stet](site/src/heap/heap.stet).

- An object counts as alive exactly when a chain of strong, uncut references leads to it from a root,
  which covers rules 1 and 3. It counts as freed exactly when it had such a chain and no longer has
  (`Experiment.fate`).
- Every object's retained size is as rule 2 says (`Analysis`).
- The chain that's found is a real one, none is shorter, and every living object has one
  (`Trace.shortest_chain`).
- The bytes that a reference promises are exactly those that cutting it frees (`Analysis.saving`).
- The total of freed bytes is the sum of the freed objects' sizes (`Experiment.total`).

The proofs are about calls that return. That they do return, and in good time, is only tested.

## What's only tested

- Reading a snapshot's text, and rounding sizes for display.
- That "Free it" frees the object with the fewest cuts, and so the number of routes in the headline.
  That's compared with trying every cut, on small generated heaps.
- Counts of objects, the alive and garbage totals, the map's layout and the order of each list.
- All of the page itself: that it shows the right figure in the right place, and undo, search and
  saving.

With 20,000 objects and up to 60,000 references, a cut took about half a second on a small test
machine, and that much text took several seconds to appear in the editor. Finding owners takes
quadratic time or more on some shapes of heap. The page isn't meant for a full dump of millions of
objects.

## The code

In site/src:

| | |
|-|-|
| heap/ | The rules, with their lemmas in heap/proofs/ |
| text/ | Reading snapshots, and reading and writing sizes |
| samples/ | The made-up apps, in the same format that people paste |
| facts, findings, map_layout, search, source | Plain functions that work out what to show |
| session, saving, commands | The page's state, and its shortcuts |
| views/ | The markup, with a style sheet for each file |

The page uses Stet's look, data_table, code_view, undo, uploads, icons, dialog, toasts, tabs, menus,
tooltips, shortcuts and combobox. It leaves out three parts that might seem to fit:

- **tree_view**, since the map already shows the tree of owners, and to scale.
- **zoomable**, since the map zooms by laying out one object afresh, which brings in blocks that
  magnifying the picture wouldn't.
- **panes**, since the page scrolls as a whole, and folds into one column on a narrow screen.
