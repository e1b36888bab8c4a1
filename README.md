# Why Is This Still Alive

When a program's memory keeps growing, this web page helps you find what is holding on to it. You
give it a *snapshot*, which is a plain list of objects, sizes and references. It follows the
references back to the *roots*, the objects that always stay alive, and shows how much would be
freed by cutting any of them. There is no server, and nothing that you paste leaves your browser.

The page is written in Stet, and these commands work from the project's top folder.

    stet run --watch    # serves the page at http://127.0.0.1:8080, with Node 22.15 or later
    stet test           # runs the tests, some of them in Chromium
    stet prove          # proves the claims
    stet release        # writes the site to site/dist

## Finding a leak

The page opens at one of four made-up leaky apps. To try a snapshot instead, press "Paste your own",
paste these lines, and press "Explore".

    # name size [type] [root]
    window  48kB   Window root
    cache   2kB    Map
    viewer  12kB   Viewer
    photo   4.5MB  "Decoded image"

    # holder -> held [label] [weak]
    window -> cache
    window -> viewer
    cache  -> photo  entry
    viewer -> photo  current
    window -> photo  preview weak

1. The page asks "Why is photo still alive?", and answers that 2 separate routes lead to it. Under
   "Held by", the references `entry` and `current` each say "frees nothing", and `preview` says
   "weak".
2. Press `entry` to cut it. "Would be freed" stays at 0 B, because the viewer still holds the photo.
   But `current` now says "frees 4.5 MB".
3. Press `current`. The page says "photo would be freed", and shows 4.5 MB, which is "1 object, 99%
   of the 4.6 MB that was alive". So your code has to clear both references.
4. Press "Restore all", and then "Free it with 2 cuts". The page finds the same two cuts by itself.

Press any object to *center* it, and you see what holds it, what it holds, and its shortest chain
from a root. A reference says what it would free before you cut it, and a second press restores it.
If your app can't do without one, press its pin to mark it as *needed*.

A leak is often many small objects of one type, as in the stock ticker. Center a type from the Types
table, the finder or the centered object, and you see its members and the *bundles* of references
that hold it and that it holds. Cutting a bundle is like clearing that field in your code. Press `?`
for the page's words and shortcuts.

## The rules

These eight always hold, and the sections after them settle what SPEC.md leaves open.

1. A weak reference never keeps an object alive.
2. An object's retained size is exactly its own bytes, plus those of everything that's reachable
   only through it.
3. Cutting a reference frees nothing that still has another strong route from a root.
4. A type retains exactly the living bytes that would go if all its members vanished, with no byte
   counted twice.
5. A bundle frees exactly what it promised, and nothing that still has a strong route from a root.
6. After "Free them all", the only members alive are roots.
7. The page never chooses or suggests a cut of a needed reference.
8. A mark changes no size, and nothing about what is alive, freed or garbage.

### Writing a snapshot

- Each object and each reference has a line, in any order. Names and types are case-sensitive. Any
  kind of space separates words, except one of no width, which is dropped. Only a `#` by itself
  starts a comment, so `#old 8 root` is an object called `#old`.
- A kB is 1,000 bytes, and a KiB is 1,024. A fraction is rounded to the nearest byte. A comma only
  separates thousands, so `0,500kB` is refused.
- A type that looks like a size or a unit goes in quotes. `photo 2 4MB` and `photo 2 megabytes` are
  refused, and `photo 2 M` is two megabytes.
- `root` and `weak` count in any case, alone or wholly inside one matching pair of round or square
  brackets, as in `Root`, `(weak)` or `[root]`. They never count in quotes, so a type called `Root`
  needs quotes, or its object is a root with no type. `isWeak`, `WeakRef` and `weakSelf` are just
  labels, and don't make a reference weak.
- A line that leaves those two words in doubt is refused, as with `Root[]`, `[]Root`, `weak()`,
  `[root`, `((root))`, `weak;`, `entry(weak)`, `weak_ptr` or `not weak`. Such a type or label goes
  in quotes, unless the keyword is there too: `list 24 Root[] root` is a root of the type `Root[]`.
- A snapshot is refused whole if a line has a mistake, a name is repeated or unknown, it has no
  root, or it adds up to more than about 9 petabytes.

### The editor

- Tab and Shift+Tab move the focus and type nothing. Escape closes the editor, and keeps the text.
- The editor asks before a file replaces text that was typed or pasted.

### Cuts and sizes

- Retained sizes, chains and savings all take the cuts so far into account.
- What's unreachable before any cut is *garbage*, and never counts as freed. A freed or garbage
  object shows its own size, and no retained size.
- Two references between the same objects are two routes, and are cut separately.
- A weak reference or bundle says that it's weak wherever it's shown, cut or not, and to a screen
  reader too. A weak reference's line in the copied report ends in `, weak`. Once it's cut, the
  table of references files it under "Cut", and a search for `weak` still finds it.

### Types and bundles

- Objects without a type form the group (no type). A type that's spelled that way is another one,
  and is shown in quotes.
- Types are listed by what they retain, and so are a type's members. Those that aren't alive have no
  retained size, and come last. Ties go by the order of the objects' lines.
- A bundle is all the references from one type to a different type that have the same label, or
  none, and are all weak or all strong. `[0]`, `[17]` and `[]` are one label, but `[-1]` and
  `items[0]` are each their own.
- Pressing a bundle cuts the rest of its references, or restores them if all are cut. It's one step
  of undo.
- Bundles are listed by their saving, then by their number of references, and then in the snapshot's
  order, so one may move when it's pressed. A bundle comes last if each of its references, cut or
  not, is weak, has a dead holder or *loops back*, which means that its own target retains its
  holder.
- In "Your cuts" and the report, a wholly cut bundle of more than ten references takes one line,
  where its first cut would be, however the cuts were made. You can still restore one of them from
  either of its objects, or from the table of references.

### The page's advice

- "Biggest single cuts" lists up to four, with equal ones in the snapshot's order. It skips a cut if
  one above it frees all its objects. It passes over a needed reference, which then hides no cut
  that lies inside it.
- "Free it" makes the fewest further cuts that free the centered object, among the references that
  aren't needed. The number of routes in the headline ignores the marks, so the button may take more
  cuts than that.
- "Free them all" makes the fewest such cuts that free every living member that isn't a root. Of
  several smallest sets, it takes the one that frees the least else. It's one step of undo.
- If uncut needed references alone lead strongly from a root to the centered object, or to any
  member that isn't a root, no other cuts can free it. Then there's no button, and the page says
  why. "Free them all" is never partial, since that would break rule 6.

### Needed references

- Any one reference can be marked, even a weak or a cut one, but a bundle can't. The pins are in
  "Your cuts", "Biggest single cuts" and the table of references, and a second press unmarks. The
  marks are listed under "Your cuts" in the order that they were made, and the copied report leaves
  them out.
- A mark protects a reference, and not its objects, so the page may choose a cut nearer to the root
  that frees them. You can still cut a needed reference by hand, alone or with its bundle, and it
  says what that would free.
- Marking neither cuts nor restores, and isn't a step of undo. Undo, redo and "Restore all" leave
  the marks alone, so undo or redo may bring back a cut whose reference has been marked since.

### The map

- The map highlights what the centered object or type retains, and zooming to a type shows just
  that. Pointing at a reference or a bundle highlights what it would free.
- For a type or a bundle, objects that are too thin or too deep for blocks of their own are
  highlighted together, in a strip under their nearest owner that has one.
- A freed block keeps the size that it had before the cuts, and covers all that it retained. In the
  Freed and Garbage zones, the objects that no block covers are one strip, which fills the rest of
  the zone. It gives their number and size, in a tooltip too, and there's none if they have no
  bytes.

### Finding and reading names

- The finder offers an object with exactly the name that you typed, then a type with that name, then
  other objects, and then other types.
- An object's or a type's name that doesn't fit keeps its end, as in `…LoginActivity@1`, in the
  cards, the chain, the members, the finder, the side lists and the tables. Two that differ only
  near their start therefore look alike until they're shown whole.
- Pointing at a shortened name shows all of it in a tooltip. Reaching it by Tab, or by the arrow
  keys in the finder, unfolds it where it is. A finger does neither, but can center it, and the
  headline and the centered object or type wrap, so they're always whole.
- The map's blocks and a reference's label keep their start instead, and have a tooltip too.

### Saving

- Each snapshot keeps its cuts and marks while another is open. If you edit yours and explore it,
  its cuts and marks are dropped, and the editor says so first.
- The snapshot, the cuts, the marks, the centered object or type and the editor's text outlast a
  reload. Closing the tab loses them, without asking.
- If they don't fit in the browser's storage, the page says so. A save that fails erases nothing, so
  a reload goes back to the last session that fit, and to the last text that did.
- The explored snapshot, with its cuts and marks, comes first for the room. If it takes the room of
  the editor's saved text, the page says that a reload will lose that text.

## What's proved

The calculations are proved for every snapshot, with any cuts and marks.
[heap.stet](site/src/heap/heap.stet) defines "alive", "chain" and "retains", and the names in
brackets lead to the exact claims.

- An object is alive exactly when a chain of strong, uncut references leads to it from a root, which
  covers rules 1 and 3. The alive, freed and garbage totals are right, and add up to the whole
  snapshot (`Experiment`).
- Retained sizes follow rules 2 and 4, and an object's and a type's other figures are right
  (`Analysis`, `object_facts`, `kind_facts`).
- A reference is rightly classed as strong, weak, cut, looping back or having a dead holder. "Held
  by" and "Holds" have each of an object's references once (`reference_facts`, `holders_of`,
  `holdings_of`).
- A reference or a bundle promises exactly the bytes that cutting it would free, and its preview has
  exactly those objects, which covers rule 5 (`reference_facts`, `freed_by`, `bundle_facts`,
  `lost_to`). Each reference between two types is in one bundle, with just those that match it
  (`find_bundles`).
- A chain is real, and none is shorter. A freed object's is from before the cuts (`chain_to`).
- "Free it" frees the object, and "Free them all" keeps rule 6. Neither picks a reference that's
  weak, is cut already or has a dead holder. They're only withheld if there's nothing to free, or if
  it would take a needed reference (`fewest_cuts`, `Subject.cuts_to_free`).
- "Biggest single cuts" never lists a needed reference. It gives the right savings, and misses no
  bigger cut that its rules allow (`biggest_cuts`).
- The map and each block stand for the right number of bytes, as do the zones when it isn't zoomed
  (`whole_map`, `map_inside`, `map_of_kind`).
- Once its lines have been read, a snapshot has exactly their objects and references, and is refused
  for just the reasons above (`assemble`).

Reading a snapshot, analyzing it and finding a chain are proved to come to an end. The other claims
are about calls that return. None says that a call is quick, or that it won't panic.

Two things are **checked on every call** instead, since an unproved library finds the cuts for the
"Free" buttons. No cut may be of a needed reference, and no fewer cuts may do (`count_routes`). The
headline's number of routes gets the second check too. It's proved that an answer which passes has
both properties. The page panics if one fails, and it's only tested that none does.

## What's only tested

- Reading each line of your text is tested on generated snapshots, along with the wording and line
  numbers of mistakes. The reader knows misspelled units, and words such as `not`, only from short
  English lists. So `x 5 megs` is read as 5 bytes of the type `megs`, and gives wrong figures.
- All of the page itself is only tested: that it hands the right cuts and marks to the calculations
  and draws their answers, and undo, search, saving, long names and the Tab key. Besides examples,
  thirteen random sessions compare it with slow models, three of them with the storage nearly full.
- That a reference's tooltip keeps rule 7 is only tested. The rule doesn't cover bundles, which are
  ranked and described as if nothing were marked, or a cut that undo or redo brings back.
- For rule 8, the proved sizes and states are never given the marks, but it's only tested that
  marking leaves the cuts alone.
- Wording, rounding, the counts under the snapshot's title, the report, which cuts share a line, the
  order of each list, and the choice among several smallest sets of cuts are only tested.
- Tests alone say which references match for a bundle, which bundles a type lists, and whether one
  loops back or has dead holders. The same goes for the map's strips, and for which blocks go where.

## Limits

Stet's pages are experimental, and this one has only been tried in Chromium. It isn't meant for a
full dump of millions of objects.

With 20,000 objects of 300 types and up to 60,000 references, a cut took 0.1 to 0.5 seconds on a
small test machine. With a type of thousands of members centered, it took 0.3 to 0.8, even for a
bundle of 5,000. A mark took 0.1 to 0.4 seconds, and a cut with marks in place up to 0.6. That much
text took several seconds to appear in the editor.

Long lists are slower. Each type in the table and each of the centered type's bundles takes a pass
over the objects whose shortest chains go through it. So one list of 20,000 that mixes 300 types
took up to 1.5 seconds, and its Types table took 5 with 2,000 types. Finding owners can take
quadratic time. The worst shape that's known is a long list whose nodes each point 100 back, which
took 10 seconds for 80,000 nodes in a native build.

## The code

The code is in site/src. There an object's type is called its *kind*, since `type` is a keyword.

| Where | What it does |
|-|-|
| heap/ | Works out what's alive and what retains it. The lemmas are in heap/proofs/. |
| text/ | Reads snapshots, and reads and writes sizes. |
| samples/ | Has the made-up apps, in the same format that people paste. |
| subject, source, work | Say what's centered, which snapshot is open, and what's been cut and marked in one. |
| facts, kinds, subject_facts, bundles | Describe objects, references, types and bundles as plain values. |
| suggestions, preview, cut_list, map_layout, search | Work out the biggest cuts, what a cut would free, the list of cuts and its report, the map, and the finder's matches. |
| session, saving, saved_draft, commands | Keep the page's state, save it and the editor's text, and run the shortcuts. |
| app, views/ | Draw the page, with styles in the .css file of the same name. |

A file's tests are in the .tests file of the same name, and those that span the page are in
no_lost_work, full_storage, keyboard and names. They share their steps in driver.tests, and their
snapshots in fixtures.tests. The spec functions, heap/model.tests, text/writer.tests and the random
sessions' models are meant to be independent, so don't merge them with the code that they check.

The page uses Stet's look, data_table, code_view, undo, uploads, icons, dialog, toasts, tabs, menus,
tooltips, shortcuts and combobox. It leaves out tree_view, since the map already shows the tree of
owners, and to scale. It leaves out zoomable, since the map zooms by laying out one object afresh,
which brings in blocks that magnifying wouldn't. And it leaves out panes, since the page scrolls as
a whole, and folds into one column on a narrow screen.
