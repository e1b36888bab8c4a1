import test_tabs { BrowserTab, css, open_tab }
import ../driver { center_type, control, figures, freed, heading, listed, open_pasted, open_views }
import ../fixtures

with test_tabs

test "both sides list their references, with what each cut would free" {
  tab = open_tab("/")
  expect tab.texts(css(".holders .object .name"))
    == ["onResize", "nextSlide", "overlay", "analytics"]
  expect tab.texts(css(".holders .effect"))
    == ["frees nothing", "frees nothing", "loops back", "weak"]
  expect tab.texts(css(".hub dd")) == ["36.0 kB", "23.6 MB"]
  expect tab.texts(css(".holdings .object .name")) == ["slides", "overlay", "market.jpg", "grid"]
  expect tab.texts(css(".holdings .effect"))
    == ["frees 14.5 MB", "frees 3.9 MB", "frees nothing", "weak"]
}

test "the wires show which reference is in the chain, which is weak and which is cut" {
  tab = open_tab("/")
  tab.click(control(".holders", "Cut onResize → lightbox (this)"))
  expect tab.attribute(css("path.is-cut"), "d") == "M 0 1 C 5 1 3 4 9 4 H 10"
  expect tab.attribute(css("path.in-chain"), "d") == "M 0 3 C 5 3 3 4 9 4 H 10"
  expect tab.attribute(css(".holders path.is-weak"), "d") == "M 0 7 C 5 7 3 4 9 4 H 10"
}

test "each reference's tooltip says why it frees what it does" {
  tab = open_tab("/")
  titles = [
    "lightbox → slides (slides)",
    "onResize → lightbox (this)",
    "overlay → lightbox (controller)",
  ]
  expect titles.map(title => tab.attribute(control(".wing", "Cut {title}"), "data-tip") else "")
    == [
      "slides: Cut this to free slides and all that it retains.",
      "this: lightbox has another strong route, so it stays alive without this.",
      "controller: lightbox retains overlay, and a cycle can’t keep itself alive.",
    ]
}

test "a label that's too long for its button is in the tooltip, for every kind of reference" {
  set_time_limit(120s)
  label = "registeredListeners[0]"
  tab = open_pasted("""
    app 1 root
    a 2
    lost 4
    app -> a {label}.first
    app -> a {label}.second
    app -> a {label}.third weak
    a -> a {label}.fourth
    lost -> a {label}.fifth
    """)
  tab.click(css(".holders li:first-child .cutter"))
  for grip in ["cut", "strong", "weak", "looped", "idle"] {
    expect (tab.attribute(css(".holders .cutter.is-{grip}"), "data-tip") else "").contains(label)
  }
}

test "cutting a weak reference frees nothing" {
  tab = open_tab("/")
  tab.click(control(".holders", "Cut analytics → lightbox (lastView), weak"))
  expect freed(tab) == "0 B" and tab.is_visible("Free it with 2 cuts")
  expect tab.count(css(".holders :is(li, path).is-weak.is-cut")) == 2
}

test "retained sizes follow the cuts" {
  tab = open_tab("/")
  tab.click(control(".holdings", "Cut lightbox → market.jpg (current)"))
  expect tab.texts(css(".holdings .object small"))[0] == "retains 19.7 MB"
  tab.click(control(".holdings", "Cut lightbox → slides (slides)"))
  expect freed(tab) == "19.7 MB"
  expect tab.texts(css(".hub dd")) == ["36.0 kB", "3.9 MB"]
}

test "a cycle that's only weakly held is garbage" {
  tab = open_tab("/")
  tab.click(control(".holders", "Center analytics"))
  tab.click(control(".holdings", "Center upload"))
  expect heading(tab) == "upload is already garbage"
  expect tab.texts(css(".holders .effect")) == ["dead holder", "weak"]
  expect tab.count(css(".chain")) == 0
}

test "many references come in pages, which stay put at a cut and start over at a new object" {
  var text = "app 1 root\nlist 1\napp -> list\n"
  for id in 1..=8 { text.add("item{id} {id}\nlist -> item{id}\n") }
  tab = open_pasted(text)
  names = css(".holdings .object .name")
  expect tab.texts(names) == ["item8", "item7", "item6", "item5", "item4", "item3"]
  tab.click(css(".pager button", text: "2"))
  tab.click(control(".holdings", "Cut list → item2"))
  expect tab.texts(names) == ["item2", "item1"] and freed(tab) == "2 B"
  tab.click(control(".holders", "Center app"))
  expect tab.texts(names) == ["list"]
}

const closures = "closure → View (this), 3 references"

// Each bundle's other type, label, count and effect.
fn bundle_texts(tab: BrowserTab, side: Str) -> List<Text> {
  List.filled_by(tab.count(css(".wing{side} li")), at => {
    tab.texts(css(".wing{side} li:nth-child({at + 1}) :is(.name, .count, .effect)")).join(", ")
  })
}

test "a type's sides list its bundles, whose other types can be centered" {
  set_time_limit(120s)
  tab = open_views()
  expect bundle_texts(tab, ".holders") == [
    "closure, this, 3 references, frees 40 B",
    "Cache, [], 2 references, frees nothing",
    "Cache, [], 2 references, weak",
  ]
  expect bundle_texts(tab, ".holdings")
    == ["Theme, style, 2 references, frees 100 B", "Image, icon, 1 reference, frees nothing"]
  expect tab.texts(css(".holdings .object small")) == ["retains 100 B", "retains 200 B"]
  tab.click(control(".holdings", "Center type Theme"))
  expect bundle_texts(tab, ".holders") == ["View, style, 2 references, frees 100 B"]
  expect tab.is_visible("It refers to no other type.")
}

test "a bundle frees what it promised, in one step that outlasts a reload" {
  set_time_limit(120s)
  tab = open_views()
  tab.click("Cut {closures}")
  expect freed(tab) == "40 B"
  expect figures(tab) == "Alive 2 Own size 80 B Retains 180 B Freed 1 Garbage 1"
  expect bundle_texts(tab, ".holders")[..2]
    == ["Cache, [], 2 references, frees 180 B", "closure, this, 3 references, all cut"]
  tab.click("Cut Cache → View ([]), 2 references")
  expect freed(tab) == "220 B" and tab.count(css("#verdict .primary")) == 0
  expect figures(tab) == "Alive 0 Own size 0 B Freed 3 Garbage 1"
  expect tab.texts(css(".tables .name"))
    == ["App", "Image", "Bus", "Cache", "closure", "View", "Theme"]
  tab.click("Undo")
  expect freed(tab) == "40 B"
  tab.reload()
  expect heading(tab) == "Why are View objects still alive?"
  expect listed(tab, ".cuts") == ["c1 → v1", "c2 → v2", "c3 → v3"]
}

test "a press cuts the rest of a bundle, and the next restores all of it" {
  set_time_limit(120s)
  tab = open_pasted(fixtures.views)
  tab.click(control(".tables", "Center v3"))
  tab.click(control(".holders", "Cut c3 → v3 (this)"))
  tab.click("Center type View")
  expect bundle_texts(tab, ".holders").has("closure, this, 1 of 3 cut, frees nothing more")
  tab.click("Cut {closures}")
  expect tab.is_visible("Your cuts (3)") and freed(tab) == "40 B"
  tab.click("Restore {closures}")
  expect tab.count(css(".cuts")) == 0
  tab.click("Undo")
  tab.click(control(".cuts", "Restore c3 → v3 (this)"))
  expect bundle_texts(tab, ".holders").has("closure, this, 2 of 3 cut, frees 40 B more")
}

test "a bundle keeps the keyboard's focus as it moves down its list and back" {
  set_time_limit(120s)
  tab = open_views()
  tab.press_in("Cut {closures}", "enter")
  expect tab.is_focused("Restore {closures}")
  tab.press("enter")
  expect tab.is_focused("Cut {closures}") and freed(tab) == "0 B"
  tab.press_in(control(".holders", "Center type closure"), "enter")
  expect tab.is_focused(css(".focus"))
}

test "many bundles come in pages" {
  set_time_limit(120s)
  var text = "map 1 Map root\n"
  for id in 1..=8 { text.add("item{id} {id} Item\nmap -> item{id} key{id}\n") }
  tab = open_pasted(text)
  tab.click("Center type Item")
  tab.click(css(".pager button", text: "2"))
  expect tab.texts(css(".holders .cutter .name")) == ["key2", "key1"]
}

test "a reference to a root, and its bundle, say that there's nothing to free" {
  set_time_limit(120s)
  tab = open_pasted("a 1 A root\nb 2 Z root\na -> b")
  expect tab.attribute(css(".wing .cutter"), "data-tip")
    == "b is a root, so it stays alive without this."
  center_type(tab, "Z")
  expect tab.attribute(css(".wing .cutter"), "data-tip")
    == "All that’s alive would stay alive without these."
  expect tab.texts(css("#verdict :is(p, .primary)"))
    == ["1 member is alive. 1 member is a root and will stay."]
}
