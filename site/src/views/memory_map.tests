import test_tabs { css, open_tab, role, wait }
import ../driver { center_type, choose, control, freed, heading, open_pasted, open_views }
import ../fixtures

with test_tabs

test "the zones add up to the snapshot, before and after a cut" {
  set_time_limit(120s)
  tab = open_tab("/")
  expect tab.texts(css(".zone")) == ["Alive 31.0 MB", "Garbage 2.1 MB"]
  tab.click("Free it with 2 cuts")
  expect tab.texts(css(".zone")) == ["Alive 7.4 MB", "Freed 23.6 MB", "Garbage 2.1 MB"]
  expect tab.count(css(".block.is-freed")) == 10
}

test "pointing at a reference highlights what it would free, and cuts nothing" {
  tab = open_tab("/")
  tab.hover(control(".holdings", "Cut lightbox → overlay (element)"))
  expect tab.texts(css(".at-stake .name")) == ["overlay", "zoomCanvas"] and freed(tab) == "0 B"
  tab.hover(control(".holdings", "Cut lightbox → market.jpg (current)"))
  expect tab.count(css(".at-stake")) == 0
}

test "nothing stays highlighted when undo or redo takes away the reference that has the focus" {
  set_time_limit(120s)
  tab = open_tab("/")
  title = "lightbox → overlay (element)"
  tab.click(control(".holdings", "Cut {title}"))
  keys = each("ctrl+z", "ctrl+shift+z")
  if keys == "ctrl+shift+z" {
    tab.click("Restore all")
    tab.click("Undo")
  }

  tab.focus(control(".cuts", "Restore {title}"))
  tab.press(keys)
  expect freed(tab) == "0 B" and tab.count(css(".at-stake")) == 0
}

test "nothing stays highlighted when the keyboard takes away the reference under the pointer" {
  set_time_limit(120s)
  tab = open_tab("/")
  tab.click(role(:tab, "References"))
  (focused, key) = each(
    (role(:field, "Search"), "q"),
    (role(:tab, "References"), "left"),
    (role(:button, "Next page"), "enter"),
  )
  tab.focus(focused)
  reference = control(".tables", "Cut lightbox → overlay (element)")
  tab.hover(reference)
  expect tab.texts(css(".at-stake .name")) == ["overlay", "zoomCanvas"]
  tab.press(key)
  wait(1s)
  tab.hover(css("h1"))
  expect tab.count(reference) == 0 and tab.count(css(".at-stake")) == 0
}

test "the map tints what the centered object retains" {
  tab = open_tab("/")
  tab.click(control(".map", "Center harbor.jpg"))
  expect tab.texts(css(".is-retained .name")) == ["harbor.jpg", "harbor.pixels"]
}

test "a block centers its object, and the zoom follows" {
  tab = open_tab("/")
  tab.click("Zoom to centered")
  tab.click(control(".map", "Center overlay"))
  expect heading(tab) == "Why is overlay still alive?"
  expect tab.texts(css(".block span")) == ["overlay", "3.9 MB", "zoomCanvas", "3.7 MB"]
}

test "a block is drawn to scale, under its owner" {
  tab = open_tab("/")
  whole = tab.bounding_box(css(".blocks"))
  slides = tab.bounding_box(control(".map", "Center slides"))
  harbor = tab.bounding_box(control(".map", "Center harbor.jpg"))
  expect (harbor.width / whole.width - 6.224 / 33.13).abs() < 0.002
  expect ((harbor.x - slides.x) / whole.width - 8.324 / 33.13).abs() < 0.002
  expect harbor.y - slides.y == 28.0
}

test "the map tints what the centered type retains, and zooms to just that" {
  set_time_limit(120s)
  tab = open_tab("/")
  center_type(tab, "Array")
  names: List<Text> = ["slides", "harbor.jpg", "harbor.pixels", "glacier.jpg", "glacier.pixels"]
  expect tab.texts(css(".is-retained .name")) == names
  expect tab.texts(css(".block.is-centered .name")) == ["slides"]
  tab.click("Zoom to centered")
  expect tab.texts(css(".block .name")) == names and tab.texts(css(".zone")) == ["Alive 14.5 MB"]

  // No one closure retains the lightbox, but two do between them.
  center_type(tab, "closure")
  expect tab.texts(css(".is-retained .name"))[0] == "lightbox"
}

test "the pointer or the focus on a bundle highlights what it would free, and cuts nothing" {
  set_time_limit(120s)
  tab = open_views()
  tab.hover("Cut closure → View (this), 3 references")
  expect tab.texts(css(".at-stake .name")) == ["v3"] and freed(tab) == "0 B"
  tab.hover(css("h1"))
  expect tab.count(css(".at-stake")) == 0
  tab.focus("Cut View → Theme (style), 2 references")
  expect tab.texts(css(".at-stake .name")) == ["theme"]
}

test "objects that are too thin for blocks are highlighted together" {
  set_time_limit(120s)
  tab = open_pasted(fixtures.many_views(310))
  expect tab.count(css(".strip")) == 0
  center_type(tab, "View")
  expect tab.texts(css(".strip span")) == ["620 objects", "2.9 MB"]
  tab.hover("Cut View → Detached, 310 references")
  expect tab.texts(css(".at-stake span")) == ["310 objects", "2.8 MB"]
}

test "the ticker's freed rows are one strip, which fills the zone beside the glyphs" {
  set_time_limit(120s)
  tab = open_tab("/")
  choose(tab, "Stock ticker")
  tab.click("Cut closure → QuoteRow (this), 400 references")
  tab.click("Cut RowCache → QuoteRow ([]), 400 references")
  expect tab.texts(css(".block.is-freed .name")) == ["glyphs"]
  expect tab.texts(css(".strip.is-freed span")) == ["800 objects", "12.9 MB"]
  zone = tab.bounding_box(css(".zone.is-freed"))
  glyphs = tab.bounding_box(control(".map", "Center glyphs"))
  strip = tab.bounding_box(css(".strip.is-freed"))
  expect strip.y == glyphs.y and (strip.x - glyphs.x - glyphs.width).abs() < 0.1
  expect (strip.x + strip.width - zone.x - zone.width).abs() < 0.1
}

test "thin garbage is one strip, whose tooltip has its figures, and which a zoom leaves out" {
  set_time_limit(120s)
  tab = open_pasted("app 9000 root\nlost 800\ncrumb 2\nspeck 1")
  expect tab.attribute(css(".strip.is-garbage"), "data-tip") == "2 small objects: garbage, 3 B"
  tab.click(control(".map", "Center lost"))
  tab.click("Zoom to centered")
  expect tab.texts(css(".zone")) == ["Garbage 800 B"] and tab.count(css(".strip")) == 0
}

test "an object that's too thin for a block is in a bundle's preview, but not a reference's" {
  set_time_limit(120s)
  tab = open_pasted("""
    app 10000 App root
    list 1000 List
    a 1 Item
    b 1 Item
    app -> list
    list -> a
    list -> b
    """)
  tab.hover(control(".holders", "Cut app → list"))
  expect tab.count(css(".at-stake")) == 1 and tab.texts(css(".at-stake .name")) == ["list"]
  tab.hover(control(".holdings", "Cut list → a"))
  expect tab.count(css(".at-stake")) == 0
  tab.click("Center type List")
  tab.hover("Cut List → Item, 2 references")
  expect tab.count(css(".at-stake")) == 1 and tab.count(css(".strip.at-stake")) == 1
}

test "a zoom to a type that's been freed has nothing to draw" {
  set_time_limit(120s)
  tab = open_tab("/")
  choose(tab, "Stock ticker")
  tab.click("Free them all with 2 cuts")
  tab.click("Zoom to centered")
  expect tab.count(css(".zone")) == 0 and tab.is_visible("There are no bytes here to draw.")
  tab.click("Everything")
  expect tab.count(css(".zone.is-freed")) == 1
}
