# Reviews

## 2027-01-08, at 94fc3a7

Two bugs, both in code that isn't proved. No wrong figure was found for a snapshot that was read as
meant, and neither button ever cut a needed reference.

### Bugs, worst first

**1. An array type called `Root[]` silently makes its object a root.**

    app 10 root
    list 24 Root[]
    photo 5MB
    app -> list
    list -> photo

- *Right:* `list` has the type `Root[]`, and cutting `app -> list` frees 5.0 MB, as it does with `Foo[]`
  or `"Root[]"`. Refusing the line would be right too, as happens with `Root[3]`. README.md lets `root`
  count *in* brackets, which this isn't, and says that a line which leaves it in doubt is refused.
- *Seen:* the text is accepted with 2 roots, and `list` has no type. `app` retains 10 B. Cutting
  `app -> list` frees 0 B, and the page says "Everything that was alive still has a strong route from a
  root."
- `[]Root`, Go's spelling, does the same. So do the labels `weak[]` and `weak()`: `app -> photo weak[]`
  is read as a weak reference with no label, and `photo` as garbage, while `weak[0]` is refused.

**2. When the editor's text outgrows the storage, the text that was already saved is erased too.**

In a new tab, type `app 10 root`, `x 5` and `app -> x` in the editor, and don't explore. Reload, and
they're still there. Paste 5.4 MB of further lines under them (here 45,000 objects with Java-style
names, and a reference to each). Reload, and open the editor.

- *Right:* the three lines. README.md says that the editor's text outlasts a reload, and that if it
  doesn't fit, "a reload goes back to the last session that did".
- *Seen:* the page says "Your changes couldn't be saved on this device", and after the reload the
  editor is empty. A saved text of 4.8 MB was lost whole in the same way, once it grew to 5.4 MB.

### For the owner to decide

Each of these was seen, and may be deliberate.

- **A failed save is only reported once.** Load that 5.4 MB snapshot, and dismiss the notice. Open the
  stock ticker, mark `window -> feed` and press "Free them all". There's no new notice, even a minute
  later, and a reload loses the mark and all 401 cuts.
- **Some ordinary types are read as something else, with no warning.** `x 24 Root` is a root with no
  type, `x 16 Byte` has no type, and `x 24 K` is 24 kB. A unit that isn't on the page's list becomes a
  type, so `x 5 megs`, `x 5 Mo` and `x 5 МБ` are each 5 bytes.
- **Redo can cut a needed reference.** In the ticker, press "Free them all", undo, mark
  `window -> feed` and redo. It's cut again, with no warning.
- **A bundle doesn't show that it has a needed reference.** Even if that's its only one, it may come
  first under "Held by", with the tooltip "Cutting all of these frees 5.0 MB."
- **One needed member takes away "Free them all".** If `app` holds two Views and one of those references
  is needed, there's no button for the other. This is README.md's open question.
- **"Restore all" can't be undone after a look at another snapshot,** or after a reload.
- **Long lists get slower than README.md's 1.5 seconds.** On one list of 20,000, the Types table took 5
  seconds with 2,000 types and 13 with 20,000. Centering a type whose references along the list had
  5,000 labels took 8. An undo took nearly as long again. One line of 100,000 `a->` with no spaces,
  which no real snapshot has, froze the page for 143 seconds before it was refused.

### What was tried

All on the built page, in Chromium, with a throwaway driver and models of its own.

- 231 random sessions of cuts, bundles, marks, undo, redo, reloads and changes of snapshot, some 4,100
  steps in all. Sizes, zones, suggestions, both buttons' cuts and their ties matched a brute-force model.
- 200 tangled snapshots of up to 300 objects, with up to a quarter of the references needed. "Free them
  all" matched a separate maximum flow, and never panicked.
- Some 75 odd lines, sizes at the 9 PB limit, and files that were empty, CRLF, UTF-16, CSV or JSON.
- Eleven shapes of 20,000 objects, and a list of 80,000. Apart from the lists above, a step took at most
  about 2 seconds, and a load or a reload 5.
- Double clicks, shortcuts in the editor, the finder and the table's search with odd names, 1,200 cuts
  by scrolling and by Tab, a 360 px screen, and the browser's real storage limit.

Other browsers, a real phone and a screen reader weren't tried.

## 2027-01-08, at 9942d77

One new bug, in the editor. The code hasn't changed since the review above, so its two bugs are still
open. This review looked at the keyboard, the map, the tables and the report, and found no wrong figure.

### Bug

**3. The editor traps the keyboard, so a pasted snapshot can't be explored without a pointer.**

Press `e`, which the help lists as "Paste or edit a snapshot". Paste these lines, and try to reach
"Explore" by keyboard.

    app 10 root
    x 5
    app -> x

- *Right:* some key leads from the text to the dialog's buttons. Pasting is SPEC.md's way in for a
  developer's own snapshot, and the page offers a shortcut for it. The field's guide
  (`stet doc code_view.CodeField`) gives the way out: "After Escape, Tab moves the focus."
- *Seen:* each Tab adds two spaces to the text, and Shift+Tab leaves the focus where it is. Escape closes
  the whole dialog, even with Tab straight after it. Opening it again puts the focus back in the text.
  Ctrl+Enter, Ctrl+M, Ctrl+Tab and F6 don't help, and Shift+Escape closes it too. So "Explore" and "Load
  a file" are out of reach, and someone who only has a keyboard can open nothing but the samples. The
  text isn't lost.

### For the owner to decide

Each of these was seen, and may be deliberate.

- **Once it's cut, a weak reference looks like a strong one.** With both `app -> x` and `app -> x weak`,
  and `x` of 5 MB, cut the weak one. "Your cuts" says that `app → x` is cut, above a suggestion to cut
  `app → x` for 5.0 MB. The copied report says that cutting `app → x` "would free 0 B", which would
  mislead whoever reads it.
- **Long names that start alike can't be told apart.** `com.example.app.ui.LoginActivity@1` and
  `com.example.app.ui.GalleryActivity@1` are both cut short after `com.example.app`, in "Holds" and in
  "Biggest single cuts", on a 1,400 px screen. Pointing at a name in the latter brings no tooltip. At
  375 px, the table of references has room for only three letters of `chart13` under "Held", though it
  fits at 360.
- **The editor has no plain way back to the explored text.** Explore a snapshot, edit it, type over it
  all by mistake and press Escape. The editor now opens with the mistake, even after a reload, and Ctrl+Z
  does nothing. The text does come back if you empty the field, close it and open it again, but nothing
  says so.
- **Marking a suggestion by keyboard loses your place.** The focus goes to the whole panel, and Tab
  starts again from its top.

### What was tried

All on the released page, in Chromium, with real key, mouse and touch events from a throwaway driver.

- The map, in 954 states of 159 random snapshots, whole and zoomed to a type, with bundles cut and
  previewed. The tints, the strips' widths and the dead zones' counts matched a brute-force model. No
  blocks overlapped, and nothing left the map.
- Every column of the three tables sorted both ways, filters, and a cut that empties the table from its
  last page. The copied report, the order of cuts through undo and reload, 200 bundles in "Your cuts",
  and a chain that a cut makes longer.
- Shortcuts behind each dialog, dropped files and a dropped folder, typing by an input method, a NUL,
  half a surrogate pair, and names such as `__proto__` and `<img src=x>`.
- Blocked storage, leaving the page and coming back, a reload straight after a change, and a saved
  session with its newer fields taken out.
- Seven shapes of about 20,000 objects: an LRU cache, a deque, a skip list, React's fibers, a grid, a
  history with shared values, and 10,000 roots. No step took 2 seconds. With one object holding 150,000,
  the editor took 5 seconds to open, and the rest under 2.
- Widths from 320 to 430 px for the table of references, and the editor on a phone held sideways.

Other browsers, a real phone and a screen reader still haven't been tried.
