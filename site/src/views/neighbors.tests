import test_tabs { css, open_tab }
import ../driver { control, freed, heading, open_pasted }

with test_tabs

test "both sides list their references, with what each cut would free" {
  tab = open_tab("/")
  expect tab.texts(css(".holders .object .name"))
    == ["onResize", "nextSlide", "overlay", "analytics"]
  expect tab.texts(css(".holders .effect"))
    == ["frees nothing", "frees nothing", "loops back", "weak"]
  expect tab.texts(css(".hub dd")) == ["36.0 kB", "23.6 MB"]
  expect tab.texts(css(".holdings .object .name")) == ["slides", "overlay", "market.jpg", "grid"]
  expect tab.texts(css(".holdings .effect"))
    == ["frees 14.5 MB", "frees 3.9 MB", "frees nothing", "weak"]
}

test "the wires show which reference is in the chain, which is weak and which is cut" {
  tab = open_tab("/")
  tab.click(control(".holders", "Cut onResize → lightbox (this)"))
  expect tab.attribute(css("path.is-cut"), "d") == "M 0 1 C 5 1 3 4 9 4 H 10"
  expect tab.attribute(css("path.in-chain"), "d") == "M 0 3 C 5 3 3 4 9 4 H 10"
  expect tab.attribute(css(".holders path.is-weak"), "d") == "M 0 7 C 5 7 3 4 9 4 H 10"
}

test "each reference's tooltip says why it frees what it does" {
  tab = open_tab("/")
  titles = [
    "lightbox → slides (slides)",
    "onResize → lightbox (this)",
    "overlay → lightbox (controller)",
  ]
  expect titles.map(title => tab.attribute(control(".wing", "Cut {title}"), "data-tip") else "")
    == [
      "slides: Cut this to free slides and all that it retains.",
      "this: lightbox has another strong route, so it stays alive without this.",
      "controller: lightbox retains overlay, and a cycle can’t keep itself alive.",
    ]
}

test "a label that's too long for its button is in the tooltip, for every kind of reference" {
  set_time_limit(120s)
  label = "registeredListeners[0]"
  tab = open_pasted("""
    app 1 root
    a 2
    lost 4
    app -> a {label}.first
    app -> a {label}.second
    app -> a {label}.third weak
    a -> a {label}.fourth
    lost -> a {label}.fifth
    """)
  tab.click(css(".holders li:first-child .cutter"))
  for grip in ["cut", "strong", "weak", "looped", "idle"] {
    expect (tab.attribute(css(".holders .cutter.is-{grip}"), "data-tip") else "").contains(label)
  }
}

test "cutting a weak reference frees nothing" {
  tab = open_tab("/")
  tab.click(control(".holders", "Cut analytics → lightbox (lastView)"))
  expect freed(tab) == "0 B" and tab.is_visible("Free it with 2 cuts")
}

test "retained sizes follow the cuts" {
  tab = open_tab("/")
  tab.click(control(".holdings", "Cut lightbox → market.jpg (current)"))
  expect tab.texts(css(".holdings .object small"))[0] == "retains 19.7 MB"
  tab.click(control(".holdings", "Cut lightbox → slides (slides)"))
  expect freed(tab) == "19.7 MB"
  expect tab.texts(css(".hub dd")) == ["36.0 kB", "3.9 MB"]
}

test "a cycle that's only weakly held is garbage" {
  tab = open_tab("/")
  tab.click(control(".holders", "Center analytics"))
  tab.click(control(".holdings", "Center upload"))
  expect heading(tab) == "upload is already garbage"
  expect tab.texts(css(".holders .effect")) == ["dead holder", "weak"]
  expect tab.count(css(".chain")) == 0
}

test "many references come in pages, which stay put at a cut and start over at a new object" {
  var text = "app 1 root\nlist 1\napp -> list\n"
  for id in 1..=8 { text.add("item{id} {id}\nlist -> item{id}\n") }
  tab = open_pasted(text)
  names = css(".holdings .object .name")
  expect tab.texts(names) == ["item8", "item7", "item6", "item5", "item4", "item3"]
  tab.click(css(".pager button", text: "2"))
  tab.click(control(".holdings", "Cut list → item2"))
  expect tab.texts(names) == ["item2", "item1"] and freed(tab) == "2 B"
  tab.click(control(".holders", "Center app"))
  expect tab.texts(names) == ["list"]
}
