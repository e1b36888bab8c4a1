import test_tabs { css, open_tab }
import ../driver { center_type, control, figures, heading, open_pasted }

with test_tabs

test "an object's type centers it, a member centers that, and Back returns through both" {
  set_time_limit(120s)
  tab = open_tab("/")
  tab.click(control(".holdings", "Center market.jpg"))
  tab.click(control(".hub", "Center type Photo"))
  expect heading(tab) == "Why are Photo objects still alive?"
  expect figures(tab) == "Alive 4 Own size 96.0 kB Retains 24.1 MB Freed 0 Garbage 0"
  expect tab.texts(css(".members .name"))
    == ["glacier.jpg", "harbor.jpg", "market.jpg", "dunes.jpg"]
  tab.click(control(".suggestions", "Cut lightbox → slides (slides)"))
  expect tab.texts(css(".members .name"))
    == ["market.jpg", "dunes.jpg", "harbor.jpg", "glacier.jpg"]
  tab.click(control(".members", "Center harbor.jpg"))
  expect heading(tab) == "harbor.jpg would be freed"
  tab.click("Back")
  expect figures(tab) == "Alive 2 Own size 48.0 kB Retains 9.5 MB Freed 2 Garbage 0"
  tab.click("Back")
  expect heading(tab) == "Why is market.jpg still alive?"
}

test "many members come in pages, which start over at another type" {
  set_time_limit(120s)
  var text = "app 1 App root\nlost 5 Lost\n"
  for id in 1..=14 { text.add("item{id} {id}\napp -> item{id}\n") }
  tab = open_pasted(text)
  tab.click(control(".hub", "Center type (no type)"))
  tab.click(control(".members", "Page 2"))
  expect tab.texts(css(".members .name")) == ["item2", "item1"]
  center_type(tab, "Lost")
  expect tab.texts(css(".members .name")) == ["lost"]
  expect heading(tab) == "All Lost objects are already garbage"
  expect figures(tab) == "Alive 0 Own size 0 B Freed 0 Garbage 1"
}
