import test_tabs { BrowserTab, css, open_tab, role, wait }
import ../driver { control, freed, heading, open_pasted }
import ../fixtures

with test_tabs

const diamond = """
  app 1 root
  left 20 List
  right 30 Map
  shared 400
  lost 500
  app -> left
  app -> right
  left -> shared
  right -> shared
  app -> lost weak
  """

fn column_texts(tab: BrowserTab, number: Int) -> List<Text> {
  tab.texts(css(".tables tbody tr > :nth-child({number})"))
}

test "objects are listed by what they retain, and follow a cut" {
  tab = open_pasted(diamond)
  expect column_texts(tab, 1) == ["app", "shared", "right", "left", "lost"]
  expect column_texts(tab, 4) == ["1 B", "400 B", "30 B", "20 B", "500 B"]
  expect column_texts(tab, 5) == ["451 B", "400 B", "30 B", "20 B", "–"]
  tab.click(control(".chain", "Cut app → left"))
  expect column_texts(tab, 1) == ["app", "right", "shared", "left", "lost"]
  expect column_texts(tab, 3) == ["root", "alive", "alive", "freed", "garbage"]
  expect column_texts(tab, 5) == ["431 B", "430 B", "400 B", "–", "–"]
}

test "a reference frees what its row said it would" {
  tab = open_pasted(diamond)
  tab.click(role(:tab, "References"))
  expect column_texts(tab, 2) == ["right", "left", "shared", "shared", "lost"]
  expect column_texts(tab, 4) == ["30 B", "20 B", "–", "–", "–"]
  tab.click(control(".tables", "Cut app → right"))
  expect freed(tab) == "30 B" and column_texts(tab, 4)[0] == "420 B"
  tab.click(control(".tables", "Cut app → left"))
  expect freed(tab) == "450 B"
}

test "a search for any state that the tables show finds just its rows" {
  set_time_limit(120s)
  tab = open_pasted(diamond + "\nshared -> app\nlost -> lost")
  tab.click(control(".chain", "Cut app → left"))
  expect ["root", "alive", "freed", "garbage"].map(word => found_by(tab, word))
    == ["app", "right shared", "left", "lost"]
  tab.click(role(:tab, "References"))
  expect ["weak", "cut", "loops back", "dead holder"].map(word => found_by(tab, word))
    == ["app", "app", "shared", "left lost"]
  _ = found_by(tab, "weak")
  tab.click(css(".tables .cutter"))
  expect ["weak", "cut", "weak cut"].map(words => found_by(tab, words)) == ["app", "app app", "app"]
}

test "a cut weak reference is filed under Cut alone" {
  set_time_limit(120s)
  tab = open_pasted("app 10 root\nx 5\napp -> x\napp -> x one weak\napp -> x two weak")
  tab.click(control(".holders", "Cut app → x (one), weak"))
  tab.click(role(:tab, "References"))
  (filter, label, effect) = each(("Cut", "one", "weak, cut"), ("Weak", "two", "weak"))
  tab.click("Filter by Reference")
  tab.click(role(:checkbox, filter))
  expect tab.texts(css(".tables .words > *")) == [label, effect]
}

fn found_by(tab: BrowserTab, search: Str) -> Text {
  tab.type("Search", search)
  wait(1s)
  tab.texts(css(".tables tbody tr > :first-child .name")).join(" ")
}

test "centering from far down the table brings the answer into view" {
  tab = open_tab("/")
  tab.click(control(".tables", "Center timers"))
  wait(1s)
  expect heading(tab) == "timers is a root" and tab.bounding_box(css("#verdict")).y >= 0.0
}

test "types are listed by what they retain, and follow a cut" {
  set_time_limit(120s)
  tab = open_pasted(fixtures.views)
  for name in ["v1", "v2", "v3"] {
    expect tab.texts(css(`.tables tr:has([aria-label="Center ` + name + `"]) > :last-child`))
      == ["40 B"]
  }

  tab.click(role(:tab, "Types"))
  expect column_texts(tab, 1) == ["App", "View", "Image", "Theme", "Bus", "closure", "Cache"]
  expect column_texts(tab, 4) == ["495 B", "220 B", "200 B", "100 B", "75 B", "55 B", "30 B"]
  expect row_texts(tab, 2) == ["View", "3", "120 B", "220 B", "0", "1"]
  tab.click(control(".suggestions", "Cut app → bus"))
  expect column_texts(tab, 1) == ["App", "Cache", "Image", "View", "Theme", "Bus", "closure"]
  expect row_texts(tab, 4) == ["View", "2", "80 B", "180 B", "1", "1"]
  expect row_texts(tab, 7) == ["closure", "0", "0 B", "–", "3", "0"]
}

fn row_texts(tab: BrowserTab, number: Int) -> List<Text> {
  tab.texts(css(".tables tbody tr:nth-child({number}) > *"))
}

test "the table keeps types that tie in the snapshot's order" {
  set_time_limit(120s)
  tab = open_pasted("a 9 Lost\nb 0 root\nc 5 Zebra root\nd 5 Ant root\ne 99 Gone")
  tab.click(role(:tab, "Types"))
  expect column_texts(tab, 1) == ["Zebra", "Ant", "(no type)", "Lost", "Gone"]
}
