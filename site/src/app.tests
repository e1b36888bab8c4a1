import test_tabs { css, open_tab, role, wait }
import ./driver {
  chain_names, choose, control, editor_field, figures, freed, heading, listed, open_pasted,
}

with test_tabs

test "the page opens at the gallery's leak, with its shortest chain" {
  tab = open_tab("/")
  expect heading(tab) == "Why is lightbox still alive?"
  expect tab.is_visible("2 separate routes lead to it from the roots, so no single cut frees it.")
  expect chain_names(tab) == ["window", "listeners", "onResize", "lightbox"]
  tab.click(control(".chain", "Center window"))
  expect heading(tab) == "window is a root"
  expect tab.count(css(".chain")) == 0
}

test "README.md's example runs as shown" {
  set_time_limit(120s)
  tab = open_pasted("""
    # name size [type] [root]
    window  48kB   Window root
    cache   2kB    Map
    viewer  12kB   Viewer
    photo   4.5MB  "Decoded image"

    # holder -> held [label] [weak]
    window -> cache
    window -> viewer
    cache  -> photo  entry
    viewer -> photo  current
    window -> photo  preview weak
    """)
  holders = css(".holders .words > *")
  expect heading(tab) == "Why is photo still alive?"
  expect tab.has_text(css("#verdict"), "2 separate routes lead to it")
  expect tab.texts(holders)
    == ["entry", "frees nothing", "current", "frees nothing", "preview", "weak"]
  tab.click(control(".holders", "Cut cache → photo (entry)"))
  expect freed(tab) == "0 B" and tab.texts(holders)[2..4] == ["current", "frees 4.5 MB"]
  tab.click(control(".holders", "Cut viewer → photo (current)"))
  expect heading(tab) == "photo would be freed" and freed(tab) == "4.5 MB"
  expect tab.texts(css(".freed p")) == ["1 object, 99% of the 4.6 MB that was alive."]
  tab.click("Restore all")
  tab.click("Free it with 2 cuts")
  expect listed(tab, ".cuts") == ["cache → photo", "viewer → photo"]
}

test "the stock ticker opens at its leaking type, which two bundles free" {
  set_time_limit(120s)
  tab = open_tab("/")
  choose(tab, "Stock ticker")
  expect heading(tab) == "Why are QuoteRow objects still alive?"
  expect figures(tab) == "Alive 400 Own size 480.0 kB Retains 13.8 MB Freed 0 Garbage 0"
  expect tab.texts(css(".holders .effect"))
    == ["frees nothing", "frees nothing", "weak", "loops back"]
  tab.click("Cut closure → QuoteRow (this), 400 references")
  tab.click("Cut RowCache → QuoteRow ([]), 400 references")
  tab.reload()
  expect freed(tab) == "13.8 MB" and heading(tab) == "No QuoteRow objects would be left"
  tab.click("Help")
  expect ["Type", "Bundle", "Free them all", "Needed"].all(
    term => tab.texts(css(".terms dt")).has(term)
  )
}

test "an object is found by its type, and Back returns from it" {
  tab = open_tab("/")
  tab.press("/")
  expect tab.is_focused("Find an object")
  tab.type("Find an object", "detached")
  expect tab.texts(css("[role=option] .name")) == ["overlay", "zoomCanvas"]
  tab.press("enter")
  expect heading(tab) == "Why is overlay still alive?"
  tab.click(control(".chain", "Center overlay"))
  tab.click("Back")
  expect heading(tab) == "Why is lightbox still alive?" and not tab.is_visible("Back")
}

test "an exact name is found before a larger object" {
  set_time_limit(120s)
  tab = open_pasted("app 100 root\na 1\napp -> a")
  tab.type("Find an object", "a")
  expect tab.texts(css("[role=option] .name")) == ["a", "app"]
}

test "a type is found after the objects, unless its name is exact" {
  tab = open_tab("/")
  tab.type("Find an object", "detached")
  expect tab.texts(css("[role=option] .clipped"))
    == ["overlay", "zoomCanvas", "Detached div", "Detached canvas"]
  tab.type("Find an object", "ImageBitmap")
  expect tab.texts(css("[role=option] small"))[0] == "retains 25.2 MB"
  tab.press("enter")
  expect heading(tab) == "Why are ImageBitmap objects still alive?"
}

test "the finder offers eight objects by size, and then four types" {
  set_time_limit(120s)
  var text = "app 1 root\n"
  for id in 1..=10 { text.add("item{id} {id} Item{id}\napp -> item{id}\n") }
  tab = open_pasted(text)
  tab.type("Find an object", "item")
  expect tab.texts(css("[role=option] .clipped")).join(" ")
    == "item10 item9 item8 item7 item6 item5 item4 item3 Item1 Item2 Item3 Item4"
}

test "the shortcuts do what the help says" {
  tab = open_tab("/")
  tab.click("Free it with 2 cuts")
  tab.click(control(".chain", "Center window"))
  tab.press("b")
  expect heading(tab) == "lightbox would be freed"
  tab.press("ctrl+z")
  expect freed(tab) == "0 B"
  tab.press("ctrl+shift+z")
  expect freed(tab) == "23.6 MB"
  tab.press("?")
  expect tab.is_visible("Show this help")
  tab.press("escape")
  tab.press("e")
  expect tab.value(editor_field) == ""
}

test "the keyboard can find out the garbage's size, and an exact size" {
  set_time_limit(120s)
  tab = open_pasted("app 1,234,567 root\nlost 89")
  tab.focus("Help")
  var tips = List<Text>()
  for _ in 0..7 {
    tab.press("tab")
    wait(1s)
    tips.append(tab.texts(role(:tooltip)))
  }

  expect tips.has("Garbage 89 B") and tips.has("1,234,567 bytes")
}

// A block's tooltip only repeats its row in the table.
test "Tab reaches everything that has a tooltip, apart from the map's blocks" {
  tab = open_tab("/")
  tab.click("Free it with 2 cuts")
  tab.click(control(".chain", "Center listeners"))
  listing = each("Objects", "References", "Types")
  tab.click(role(:tab, listing))
  if listing == "Types" { tab.click(control(".tables", "Center type closure")) }
  expect tab.texts(css(`[data-tip]:not(button, [tabindex="0"])`)) == []
  expect tab.texts(css(`[data-tip][tabindex="-1"]:not(.block)`)) == []
}

test "the page fits a narrow screen, even with long names" {
  set_time_limit(120s)
  name = "x".repeat(200)
  tab = open_pasted("app 8 root\n{name} 9 {name}\napp -> {name} {name}\n{name} -> app {name}")
  tab.resize(each(360, 800), 800)
  tab.click("Free it with 1 cut")
  expect not tab.overflows_horizontally(css("html"))
    and not tab.overflows_horizontally(css(".focus"))
  expect tab.is_visible("9 B would be freed")
  tab.click(css(".hub .kind"))
  expect not tab.overflows_horizontally(css("html"))
    and not tab.overflows_horizontally(css(".focus"))
  tab.click(css(".cuts .marker"))
  tab.click("Restore all")
  expect tab.has_text(css("#verdict"), "alone hold {name}")
  expect not tab.overflows_horizontally(css("html"))
    and not tab.overflows_horizontally(css(".focus"))
}

test "the help opens at its top on a phone" {
  tab = open_tab("/")
  tab.resize(360, 700)
  tab.click("Help")
  expect tab.bounding_box(css(".help h2")).y >= 0.0
}

test "the page survives random use" {
  set_time_limit(5m)
  open_tab("/").run_random_steps(80)
}

test "the page survives random use that starts at a type" {
  set_time_limit(5m)
  tab = open_tab("/")
  choose(tab, "Stock ticker")
  tab.run_random_steps(60)
}
