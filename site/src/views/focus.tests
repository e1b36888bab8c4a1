import test_tabs { css, open_tab }
import ../driver {
  center_type, choose, control, figures, freed, heading, listed, mark, open_pasted, open_views,
}
import ../fixtures

with test_tabs

test "freeing them all takes the fewest cuts, and is one step of undo" {
  set_time_limit(120s)
  tab = open_views()
  tab.click("Free them all with 2 cuts")
  expect listed(tab, ".cuts") == ["app → bus", "app → cache"]
  expect freed(tab) == "285 B" and tab.texts(css(".block.is-alive .name")) == ["app", "logo"]
  expect heading(tab) == "No View objects would be left"
    and tab.count(css("#verdict .primary")) == 0
  tab.click("Undo")
  expect tab.count(css(".cuts")) == 0
  expect listed(tab, ".suggestions") == ["app → bus", "app → cache"]
  expect tab.texts(css(".suggestions .effect")) == ["frees 75 B", "frees 30 B"]
}

test "members that are roots stay, and the rest take the least with them" {
  set_time_limit(120s)
  tab = open_pasted(fixtures.nodes)
  center_type(tab, "Node")
  expect tab.is_visible("3 members are alive. 1 member is a root and will stay.")
  tab.click("Free them all with 1 cut")
  expect tab.is_visible(control(".cuts", "Restore x → a")) and freed(tab) == "60 B"
  expect figures(tab) == "Alive 1 Own size 1 B Retains 8 B Freed 2 Garbage 0"
  expect tab.count(css("#verdict .primary")) == 0
}

test "freeing them all goes round a needed reference" {
  set_time_limit(120s)
  tab = open_views()
  tab.click(control(".suggestions", "Mark app → bus as needed"))
  tab.click("Free them all with 4 cuts")
  expect listed(tab, ".cuts") == ["app → cache", "c1 → v1", "c2 → v2", "c3 → v3"]
  expect freed(tab) == "250 B"
}

test "cuts that are marked stay cut, and aren't chosen again once they're restored" {
  set_time_limit(120s)
  tab = open_views()
  both: List<Text> = ["app → bus", "app → cache"]
  tab.click("Free them all with 2 cuts")
  for title in both { tab.click(control(".cuts", "Mark {title} as needed")) }
  expect listed(tab, ".cuts") == both and freed(tab) == "285 B"
  tab.click("Restore all")
  expect listed(tab, ".needed") == both
  tab.click("Free them all with 5 cuts")
  expect listed(tab, ".cuts") == ["cache → v1", "cache → v2", "c1 → v1", "c2 → v2", "c3 → v3"]
  expect freed(tab) == "220 B"
  tab.click("Undo")
  for title in both { tab.click(control(".needed", "Unmark {title} as needed")) }
  expect tab.is_visible("Free them all with 2 cuts")
}

test "each mark moves the cut up the chain, until there's none to offer" {
  set_time_limit(120s)
  tab = open_views()
  tab.click(control(".members", "Center v3"))
  for (title, cut, bytes) in [
    ("c3 → v3 (this)", "bus → c3", "45 B"), ("bus → c3 ([2])", "app → bus", "75 B"),
  ] {
    mark(tab, title)
    tab.click("Free it with 1 cut")
    expect listed(tab, ".cuts") == [cut] and freed(tab) == bytes
    tab.click("Undo")
  }

  mark(tab, "app → bus")
  expect tab.texts(css("#verdict :is(p, .primary)"))
    == ["Needed references alone hold it from a root, so no other cuts can free it."]

  // The other two views could be freed, but that wouldn't be all.
  center_type(tab, "View")
  expect tab.texts(css("#verdict :is(p, .primary)")) == [
    "3 members are alive.",
    "Needed references alone hold v3 from a root, so no other cuts can free them all.",
  ]
  tab.click(control(".needed", "Cut c3 → v3 (this)"))
  expect tab.is_visible("Free them all with 3 cuts")
}

test "the headline counts the same routes, however many cuts the marks call for" {
  set_time_limit(120s)
  tab = open_pasted(
    "app 1 root\nhub 2\nleak 40\napp -> leak\napp -> hub\nhub -> leak a\nhub -> leak b"
  )
  mark(tab, "app → hub")
  expect tab.texts(css("#verdict :is(p, .primary)")) == [
    "2 separate routes lead to it from the roots, so no single cut frees it.",
    "Free it with 3 cuts",
  ]
  tab.click(control(".holders", "Cut app → leak"))
  expect tab.texts(css("#verdict :is(p, .primary)")) == [
    "A root holds it through the chain below, and it takes several cuts to spare what’s needed.",
    "Free it with 2 cuts",
  ]
}

test "the ticker's rows are freed without losing its prices" {
  set_time_limit(120s)
  tab = open_tab("/")
  choose(tab, "Stock ticker")
  tab.click(control(".suggestions", "Mark window → feed (feed) as needed"))
  tab.click("Free them all with 401 cuts")
  expect listed(tab, ".cuts") == ["watchlist → rowCache", "closure → QuoteRow"]
  expect tab.texts(css(".cuts .cutter .name")) == ["cache", "this"]
  expect freed(tab) == "13.8 MB" and tab.texts(css(".freed p"))[0].starts_with("802 objects")
  for name in ["feed", "socket"] {
    expect tab.count(css(".block.is-alive[aria-label=\"Center {name}\"]")) == 1
  }
}
