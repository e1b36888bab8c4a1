import test_tabs { css, open_tab, role }
import ../driver {
  center_type, chain_names, choose, control, editor_field, figures, freed, heading, listed,
  open_pasted, open_views,
}
import ../fixtures

with test_tabs

test "the first cut shows the second route, and the second frees the lightbox" {
  tab = open_tab("/")
  expect tab.texts(css(".chain .effect")) == ["frees 4.4 kB", "frees 200 B", "frees nothing"]
  tab.click(control(".chain", "Cut onResize → lightbox (this)"))
  expect freed(tab) == "0 B"
  expect tab.is_visible("Everything that was alive still has a strong route from a root.")
  expect chain_names(tab) == ["timers", "slideshow", "nextSlide", "lightbox"]

  // That's the lightbox, its two elements, its slides, and three photos with their pixels.
  tab.click(control(".chain", "Cut nextSlide → lightbox (self)"))
  expect freed(tab) == "23.6 MB"
  expect tab.is_visible("10 objects, 76% of the 31.0 MB that was alive.")
  expect (tab.attribute(css(".gauge div"), "style") else "").contains("width: 76.0")
  expect heading(tab) == "lightbox would be freed"
  expect tab.is_visible("Shortest chain before your cuts")
  expect tab.texts(css(".chain .effect")) == ["frees 4.4 kB", "frees 200 B", "cut"]
}

test "restoring either cut brings everything back" {
  tab = open_tab("/")
  tab.click("Free it with 2 cuts")
  expect listed(tab, ".cuts") == ["onResize → lightbox", "nextSlide → lightbox"]
  title = each("onResize → lightbox (this)", "nextSlide → lightbox (self)")
  tab.click(control(".cuts", "Restore {title}"))
  expect freed(tab) == "0 B" and tab.is_visible("Free it with 1 cut")
}

test "cuts that were made together are undone together" {
  tab = open_tab("/")
  expect tab.is_disabled("Undo")
  tab.click("Free it with 2 cuts")
  tab.click("Restore all")
  expect freed(tab) == "0 B"
  tab.click("Undo")
  expect freed(tab) == "23.6 MB"
  tab.click("Undo")
  expect tab.count(css(".cuts")) == 0 and tab.is_disabled("Undo")
  tab.click("Redo")
  expect tab.is_visible("Your cuts (2)")
}

test "the biggest cuts are worked out again once one route is gone" {
  tab = open_tab("/")
  effects = css(".suggestions .effect")
  expect tab.texts(effects) == ["frees 14.5 MB", "frees 5.1 MB", "frees 4.4 MB", "frees 3.9 MB"]
  expect listed(tab, ".suggestions") == [
    "lightbox → slides",
    "market.jpg → market.pixels",
    "dunes.jpg → dunes.pixels",
    "lightbox → overlay",
  ]
  tab.click(control(".holders", "Cut nextSlide → lightbox (self)"))
  expect tab.texts(effects) == ["frees 23.6 MB", "frees 4.4 MB", "frees 900.0 kB", "frees 90.0 kB"]
  expect listed(tab, ".suggestions")
    == ["window → listeners", "dunes.jpg → dunes.pixels", "window → analytics", "app → banner"]
}

test "a needed reference isn't suggested, in the list or in its tooltip" {
  set_time_limit(120s)
  tab = open_views()
  tab.click(control(".suggestions", "Mark app → bus as needed"))
  expect listed(tab, ".suggestions") == ["bus → c3", "app → cache", "bus → c1", "bus → c2"]
  expect tab.texts(css(".suggestions .effect"))
    == ["frees 45 B", "frees 30 B", "frees 5 B", "frees 5 B"]
  expect figures(tab) == "Alive 3 Own size 120 B Retains 220 B Freed 0 Garbage 1"
  expect tab.attribute(css(".needed .cutter"), "data-tip") == "You marked this as needed."
}

test "the cuts can be copied for a bug report" {
  tab = open_tab("/")
  tab.click("Free it with 2 cuts")
  tab.click("Copy as text")
  expect tab.copied() == """
    Cutting these would free 23.6 MB in 10 objects:
    - onResize → lightbox (this)
    - nextSlide → lightbox (self)

    """
}

test "a cut weak reference is told from its strong twin, on the page and in the report" {
  set_time_limit(120s)
  tab = open_pasted("app 10 root\nx 5MB\napp -> x\napp -> x weak")
  tab.click(role(:tab, "References"))
  tab.click(css(".holders li:last-child .cutter"))
  tab.click(css(".cuts .marker"))
  for panel in [".cuts", ".holders", ".tables", ".needed"] {
    expect tab.texts(css("{panel} .is-cut .effect")) == ["weak, cut"]
    expect tab.name_of(css("{panel} .cutter.is-cut")) == "Restore app → x, weak"
  }

  tab.click(control(".suggestions", "Cut app → x"))
  tab.click("Copy as text")
  expect tab.copied() == """
    Cutting these would free 5.0 MB in 1 object:
    - app → x, weak
    - app → x

    """
}

test "weak comes after a label in the report, and a cut bundle says it too" {
  set_time_limit(120s)
  tab = open_tab("/")
  tab.click(css(".holders .cutter", showing: "lastView"))
  tab.click("Copy as text")
  expect tab.copied() == """
    Cutting these would free 0 B in 0 objects:
    - analytics → lightbox (lastView), weak

    """
  choose(tab, "Stock ticker")
  tab.click(css(".holders .cutter", showing: "target"))
  for panel in [".cuts", ".holders"] {
    expect tab.texts(css("{panel} .is-cut .effect")) == ["weak, all cut"]
  }

  tab.click("Copy as text")
  expect tab.copied() == """
    Cutting these would free 0 B in 0 objects:
    - ResizeObserver → QuoteRow (target), 400 weak references

    """
}

test "a wholly cut bundle takes one line, until one of its cuts is restored alone" {
  set_time_limit(120s)
  tab = open_views(fixtures.many_views(11))
  tab.click("Cut Bus → View (listener), 11 references")
  tab.click(control(".suggestions", "Cut app → bus"))
  expect tab.is_visible("Your cuts (12)")
  expect listed(tab, ".cuts") == ["Bus → View", "app → bus"]
  expect tab.texts(css(".cuts .count")) == ["11 references"]
  expect tab.has_text(css(".cuts li", showing: "Bus"), "11 references")
  tab.click("Copy as text")
  expect tab.copied() == """
    Cutting these would free 20 B in 1 object:
    - Bus → View (listener), 11 references
    - app → bus

    """
  tab.click(control(".cuts", "Restore Bus → View (listener), 11 references"))
  expect tab.is_visible("Your cuts (1)")
  tab.click("Undo")
  tab.click(control(".members", "Center v7"))
  tab.click(control(".holders", "Restore bus → v7 (listener)"))
  expect tab.is_visible("Your cuts (11)") and tab.count(css(".cuts .count")) == 0
}

test "two bundles of 5,000 free the leak between them, and take two lines" {
  set_time_limit(5m)
  tab = open_tab("/")
  tab.add_file("leak.txt", "text/plain", fixtures.many_views(5000).bytes)
  tab.click("Paste your own")
  tab.drop_files(editor_field, ["leak.txt"])
  center_type(tab, "View")
  expect figures(tab) == "Alive 5,000 Own size 1.0 MB Retains 46.0 MB Freed 0 Garbage 0"
  expect tab.texts(css(".holders .object .name")) == ["Bus", "Cache", "Detached"]
  expect tab.texts(css(".holders .count")) == List.filled(3, "5,000 references")
  expect tab.texts(css(".holders .effect")) == ["frees nothing", "frees nothing", "loops back"]
  tab.click("Cut Bus → View (listener), 5,000 references")
  expect tab.texts(css(".holders .effect")) == ["frees 46.0 MB", "all cut", "loops back"]
  tab.click("Cut Cache → View ([]), 5,000 references")
  expect listed(tab, ".cuts") == ["Bus → View", "Cache → View"]
  tab.click("Copy as text")
  expect tab.copied() == """
    Cutting these would free 46.0 MB in 10,000 objects:
    - Bus → View (listener), 5,000 references
    - Cache → View ([]), 5,000 references

    """
}
