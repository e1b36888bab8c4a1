# Why Is This Still Alive

A web page that explores a memory snapshot. It follows references back to their roots, and shows how
much would be freed by cutting any of them. It has no server, and nothing that you paste leaves the
browser. It's written in Stet, whose pages are experimental, and has only been tried in Chromium.

    stet run --watch    # serves it on port 8080, with Node 22.15 or later
    stet test           # runs the tests, some of them in Chromium
    stet prove          # proves the claims
    stet release        # writes the site to site/dist

## Using it

Open one of four made-up leaky apps, or paste a snapshot of your own.

- **Press an object** to center it. You see what holds it, what it holds, and its shortest chain from
  a root.
- **Press a reference** to cut it, and again to restore it. Each says beforehand what it would free,
  and pointing at it marks that on the memory map.
- **Press "Free it"** to make the fewest cuts that free the centered object.
- **Press a type** to center it, in the Types table, in the finder or under the centered object's name.
  You see its figures, its members, and the *bundles* of references that hold it and that it holds.
- **Press a bundle** to cut all its references, as clearing that field in your code would.
- **Press "Free them all"** to make the fewest cuts that free the centered type's members.
- **Press a reference's pin** to mark it as *needed*, in "Your cuts", "Biggest single cuts" or the
  table of references. The page's advice then spares it. Press again to unmark it.
- **Press ?** for what the words mean, and for the shortcuts.

A snapshot has a line for each object and for each reference, in any order.

    # name size [type] [root]
    window  48kB   Window root
    cache   2kB    Map
    photo   4.5MB  "Decoded image"

    # holder -> held [label] [weak]
    window -> cache
    cache  -> photo  entry
    window -> photo  current weak

## The rules

1. A weak reference never keeps an object alive.
2. An object's retained size is exactly its own bytes, plus those of everything that's reachable only
   through it.
3. Cutting a reference frees nothing that still has another strong route from a root.
4. A type retains exactly the living bytes that would go if all its members vanished, with no byte
   counted twice.
5. A bundle frees exactly what it promised, and nothing that still has a strong route from a root.
6. After "Free them all", the only members alive are roots.
7. The page never chooses or suggests a cut of a needed reference.
8. A mark changes no size, and nothing about what is alive, freed or garbage.

Where SPEC.md is silent, the page does this:

- What's unreachable before any cut is *garbage*, and never counts as freed. A freed or garbage
  object shows its own size, and no retained size. On the map, a freed block keeps the size that it
  had before the cuts.
- In the map's Freed and Garbage zones, the objects that no block covers are one strip, which fills the
  rest of the zone. A block covers all that it retained. The strip gives their number and size, in a
  tooltip too, and there's none if they have no bytes.
- Retained sizes, chains and savings all take the cuts so far into account.
- Two references between the same objects are two routes, and are cut separately.
- A weak reference or bundle says that it's weak wherever it's shown, cut or not, and to a screen reader
  too. In the copied report, a weak reference's line ends in `, weak`. Once it's cut, the table of
  references files it under "Cut", and a search for `weak` still finds it.
- A snapshot is refused whole if a line has a mistake, a name is repeated or unknown, it has no root,
  or it adds up to more than about 9 petabytes. Names are case-sensitive.
- `root` and `weak` count in any case, as a word of their own or wholly inside one matching pair of
  round or square brackets, as in `Root`, `(weak)` or `[root]`. They never count in quotes. So a type
  that's just `Root` needs quotes, or its object is a root with no type.
- A line that leaves them in doubt is refused, as with `Root[]`, `[]Root`, `weak()`, `[root`, `((root))`,
  `weak;`, `entry(weak)` or `not weak`. So such a type or label goes in quotes, as does `weak_ptr`,
  unless the keyword is there too: `list 24 Root[] root` is a root of the type `Root[]`. `isWeak`,
  `WeakRef` and `weakSelf` are just labels, and without `weak` their reference is strong.
- Only a `#` by itself starts a comment. `#old 8 root` is an object called `#old`.
- Any kind of space separates words, except one of no width, which is dropped.
- A kB is 1,000 bytes, and a KiB is 1,024. A fraction is rounded to the nearest byte. A comma only
  separates thousands, so `0,500kB` is refused.
- A type that looks like a size or a unit goes in quotes. `photo 2 4MB` and `photo 2 megabytes` are
  refused, and `photo 2 M` is two megabytes.
- The snapshot, the cuts, the marks, the centered object or type and the editor's text outlast a
  reload. Closing the tab loses them, without asking. If they don't fit in the browser's storage, the
  page says so, and a reload goes back to the last session that did, and to the last text that did.
- The explored snapshot, with its cuts and marks, comes first for the room. If it takes the room of the
  editor's saved text, the page says that a reload will lose that text. A save that fails erases nothing.
- Each snapshot keeps its cuts and marks while another is open. They don't follow their references
  into an edited snapshot: exploring it drops them, and the editor says so first. It asks before a
  file replaces text that was typed or pasted.
- In the editor, Tab and Shift+Tab move the focus and type nothing. Escape closes it, and keeps the text.
- "Biggest single cuts" lists up to four, with equal ones in the snapshot's order. It skips a cut if
  one above it frees all its objects.

**Long names**

- An object's or a type's name that doesn't fit keeps its end, as in `…LoginActivity@1`. That goes for
  the cards, the chain, the members, the finder, the side lists and the tables. The headline and the
  centered object or type wrap, and are always whole.
- Pointing at a shortened name shows all of it in a tooltip. Reaching it by Tab, or by the arrow keys in
  the finder, unfolds it where it is. A finger does neither, but can center it.
- No shortening suits every name. Two that differ only near their start still look alike until they're
  shown whole. The map's blocks and a reference's label keep their start, and have a tooltip too.

**Types**

- Types are case-sensitive. Objects without one form the group (no type). A type that's spelled that
  way is another, and is shown in quotes.
- Types are listed by what they retain, and so are a type's members. Those that aren't alive have no
  retained size, and come last. Ties go by the order of the objects' lines.
- The finder offers an object of exactly that name, then a type of exactly that name, then other
  objects, and then other types.
- The map marks what a centered type retains. Objects that are too thin or too deep for blocks of
  their own are marked together, in a strip under their nearest owner that has one. A bundle's preview
  is drawn in the same way. Zooming to a type shows just what it retains.
- "Free them all" makes the fewest further cuts that free every living member that isn't a root. Of
  several smallest sets, it takes the one that frees the least else. It's one step of undo.

**Bundles**

- A bundle is all the references from one type to a different type that have the same label, or none,
  and are all weak or all strong. `[0]`, `[17]` and `[]` are one label, but `[-1]` and `items[0]` are
  each their own.
- Pressing a bundle cuts the rest of its references, or restores them if all are cut. It's one step of
  undo.
- The largest saving comes first, then the most references, then the snapshot's order. That order
  follows the cuts, so a bundle may move when it's pressed.
- A bundle comes last if each of its references, cut or not, is weak, has a dead holder or loops back.
  A reference loops back if its own target retains its holder.
- In "Your cuts" and the report, a wholly cut bundle of more than ten references takes one line, where
  its first cut would be, however the cuts were made. One of them can be restored alone from either of
  its objects, or from the table of references.

**Needed references**

- Any one reference can be marked as needed, even a weak or a cut one, but a bundle can't. The marks
  are listed under "Your cuts", in the order that they were made. The copied report leaves them out.
- "Free it" and "Free them all" take the fewest further cuts among the other references.
- If uncut needed references alone lead strongly from a root to the centered object, or to any member
  that isn't a root, no other cuts can free it. Then there's no button, and the page says why. "Free
  them all" is never partial, since leaving some members alive would break rule 6.
- A mark protects a reference, and not its objects. The page may still choose a cut nearer to the root
  that frees them.
- The number of separate routes in the headline ignores the marks, so the button may take more cuts.
- "Biggest single cuts" passes over a needed reference, which then hides no cut that lies inside it.
- A needed reference can still be cut by hand, alone or with its bundle, and says what that would free.
- Marking neither cuts nor restores, and isn't a step of undo. Undo, redo and "Restore all" leave the
  marks alone, so undo or redo may bring back a cut whose reference has been marked since.

## What's proved

These hold for every snapshot, with any cuts and marks. What "alive", "chain" and "retains" mean is
defined in [heap.stet](site/src/heap/heap.stet).

The proofs cover the calculations, and two steps around them are only tested. One is reading each line
of your text: its size, its type, and whether it says `root` or `weak`. A misread line gives wrong
figures, as when `x 5 megs` is read as 5 bytes of the type `megs`. The other is the page itself, which
hands your cuts and marks to the calculations and draws their answers.

**The rules**

- An object counts as alive exactly when a chain of strong, uncut references leads to it from a root,
  which covers rules 1 and 3. It counts as freed exactly when it had such a chain and no longer has,
  and as garbage exactly when it never had one (`Experiment.fate`).
- Every object's retained size is as rule 2 says (`Analysis`).
- A type retains exactly its living members and all that's reachable only through them, with no byte
  counted twice. That's rule 4 (`retained_by_kind`).
- A bundle promises exactly the bytes that cutting its references would free, and its preview has
  exactly those objects. None of them is a root, or would still have a strong route from one. That's
  rule 5 (`bundle_facts`, `lost_to`).
- After the cuts of "Free them all", the only members alive are roots, which is rule 6
  (`Subject.cuts_to_free`).
- "Biggest single cuts" never lists a needed reference (`biggest_cuts`). That's the proved part of
  rule 7. For the two "Free" buttons, the rule is checked on every call, and for a reference's tooltip
  it's only tested. It doesn't cover bundles, which are ranked and described as if nothing were marked,
  or a cut that undo or redo brings back.

**The figures behind what you see**

- An object has its own name, type and size, and its state and retained size are those after the cuts
  (`object_facts`).
- A reference has its own ends and label, and is rightly classed as strong, weak, cut, looping back
  or having a dead holder. Cut or not, it counts as weak exactly when it is, though the words that say
  so are only tested. It promises exactly the bytes that cutting it would free, on top of the cuts so
  far. One that "frees nothing" frees no object, and a weak one never promises anything
  (`reference_facts`).
- A living object's chain is real after the cuts, and none is shorter. A freed object's is a shortest
  one from before the cuts, and garbage has none. The figures along it follow the cuts (`chain_to`).
- "Held by" and "Holds" have each of the object's references once, and no others (`holders_of`,
  `holdings_of`).
- The alive, freed and garbage totals have the right numbers of objects and bytes, and add up to the
  whole snapshot (`Experiment.total`, `totals_add_up`).
- The cuts of "Free it" free the object. Neither "Free" button picks a reference that's weak, is cut
  already or has a dead holder (`fewest_cuts`).
- A "Free" button has no cuts to offer in just two cases: there's nothing to free, or the object, or one
  of the type's members, can't be freed without cutting a needed reference (`fewest_cuts`,
  `Subject.cuts_to_free`).
- A type has the right numbers of living, root, freed and garbage members, and its living members' own
  bytes. It has a retained size exactly when one is alive (`kind_facts`).
- Each reference between two different types is in exactly one bundle, with all that match it and no
  others (`find_bundles`). What counts as a match, such as `[17]` with `[]`, is only tested. A bundle
  has the right numbers of references and of cuts (`bundle_facts`).
- The preview of a cut has exactly the objects that it would free (`freed_by`).
- Each of the "Biggest single cuts" frees as many bytes as it says, and more than none. None is listed
  under one that frees all its objects. A cut that frees some bytes is only left out if it's needed, if
  a listed cut frees all its objects, or if the list is full of cuts that each free at least as much
  (`biggest_cuts`).
- Each block on the map stands for the right number of bytes, and so does the map as a whole. Unzoomed,
  it has an Alive, a Freed and a Garbage zone of the right size, unless that's no bytes (`whole_map`,
  `map_inside`, `map_of_kind`). Which blocks appear, where they go, and the strips with their figures
  are only tested.

**From lines to a snapshot**

- Once each line has been read, the snapshot has exactly those objects and references, each between
  the names given, and as weak or as strong as its line was read to be. It's refused exactly when a line
  couldn't be read, a name is repeated or unknown, it has no root, or its sizes add up to too much
  (`assemble`).

Reading a snapshot, analyzing it after any cuts and finding a chain are proved to come to an end. The
other claims are about calls that return. None says that a call is quick, or that it won't panic.

## What's checked on every call

A library finds the cuts for "Free it" and "Free them all", and nothing is proved about it. So the page
checks two things about each answer, and panics rather than offer one that fails.

- None of the cuts is of a needed reference (`Subject.cuts_to_free`).
- No fewer cuts would do, among the references that aren't needed (`count_routes`). The number of
  routes in the headline gets the same check.

It's proved that an answer which passes has both properties. That the answers do pass is only tested.

## What's only tested

- **Reading the text into lines, words and sizes.** Generated snapshots are written out with types,
  labels, quotes, units, comments and odd spaces, and have to read back the same. A keyword with
  punctuation stuck to it has to count in one matching pair of brackets, and never otherwise. A unit
  has to count, or else its line has to be refused. The reader knows misspelled units, and words such
  as `not`, only from short English lists. The wording of a mistake and its line number are only tested
  too.
- **All of the page itself:** that it passes on the right cuts and marks, and draws the right figure in
  the right place, and undo, search and saving. Besides the examples,
  [session.tests](site/src/session.tests) plays seven random sessions, and compares the page with a slow
  model after every step. [keeping.tests](site/src/keeping.tests) plays three more, and checks that no
  text, cut or mark is lost while there's room to save it. [room.tests](site/src/room.tests) plays three
  with the browser's storage nearly full, and checks what's kept and what the page says.
- **Rule 8.** The proved functions for sizes and states are never given the marks. That marking leaves
  the cuts alone is only tested.
- Rounding sizes for display, the counts under the snapshot's title, the copied report, the order of
  each list, and which of several smallest sets "Free it" and "Free them all" choose.
- How long names are shortened and shown whole, and that Tab leaves every field.
- Which bundles each side of a type lists, whether a bundle loops back or has dead holders, and which
  cuts share a line.

With 20,000 objects of 300 types and up to 60,000 references, a cut took 0.1 to 0.5 seconds on a small
test machine. With a type of thousands of members centered, it took 0.3 to 0.8, even for a bundle of
5,000. A mark took 0.1 to 0.4 seconds, and a cut with marks in place up to 0.6. That much text took
several seconds to appear in the editor.

Long lists are slower. Each type in the table and each of the centered type's bundles takes a pass over
the objects whose shortest chains go through it, so one list of 20,000 that mixes 300 types took up to
1.5 seconds. Finding owners can take quadratic time. The worst shape that's known is a long list whose
nodes each point 100 back, which took 10 seconds for 80,000 nodes in a native build. The page isn't
meant for a full dump of millions of objects.

## The code

In site/src:

| | |
|-|-|
| heap/ | The rules, with their lemmas in heap/proofs/ |
| text/ | Reading snapshots, and reading and writing sizes |
| samples/ | The made-up apps, in the same format that people paste |
| facts, kinds, bundles, findings, map_layout, search, source, subject | Plain functions that work out what to show |
| session, saving, commands | The page's state, and its shortcuts |
| views/ | The markup, with a style sheet for each file |

The page uses Stet's look, data_table, code_view, undo, uploads, icons, dialog, toasts, tabs, menus,
tooltips, shortcuts and combobox. It leaves out three parts that might seem to fit:

- **tree_view**, since the map already shows the tree of owners, and to scale.
- **zoomable**, since the map zooms by laying out one object afresh, which brings in blocks that
  magnifying the picture wouldn't.
- **panes**, since the page scrolls as a whole, and folds into one column on a narrow screen.
