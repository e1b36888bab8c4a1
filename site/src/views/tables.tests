import test_tabs { BrowserTab, css, open_tab, role, wait }
import ../driver { control, freed, heading, open_pasted }

with test_tabs

const diamond = """
  app 1 root
  left 20 List
  right 30 Map
  shared 400
  lost 500
  app -> left
  app -> right
  left -> shared
  right -> shared
  app -> lost weak
  """

fn column_texts(tab: BrowserTab, number: Int) -> List<Text> {
  tab.texts(css(".tables tbody tr > :nth-child({number})"))
}

test "objects are listed by what they retain, and follow a cut" {
  tab = open_pasted(diamond)
  expect column_texts(tab, 1) == ["app", "shared", "right", "left", "lost"]
  expect column_texts(tab, 4) == ["1 B", "400 B", "30 B", "20 B", "500 B"]
  expect column_texts(tab, 5) == ["451 B", "400 B", "30 B", "20 B", "–"]
  tab.click(control(".chain", "Cut app → left"))
  expect column_texts(tab, 1) == ["app", "right", "shared", "left", "lost"]
  expect column_texts(tab, 3) == ["root", "alive", "alive", "freed", "garbage"]
  expect column_texts(tab, 5) == ["431 B", "430 B", "400 B", "–", "–"]
}

test "a reference frees what its row said it would" {
  tab = open_pasted(diamond)
  tab.click(role(:tab, "References"))
  expect column_texts(tab, 2) == ["right", "left", "shared", "shared", "lost"]
  expect column_texts(tab, 4) == ["30 B", "20 B", "–", "–", "–"]
  tab.click(control(".tables", "Cut app → right"))
  expect freed(tab) == "30 B" and column_texts(tab, 4)[0] == "420 B"
  tab.click(control(".tables", "Cut app → left"))
  expect freed(tab) == "450 B"
}

test "a search for any state that the tables show finds just its rows" {
  set_time_limit(120s)
  tab = open_pasted(diamond + "\nshared -> app\nlost -> lost")
  tab.click(control(".chain", "Cut app → left"))
  expect ["root", "alive", "freed", "garbage"].map(word => found_by(tab, word))
    == ["app", "right shared", "left", "lost"]
  tab.click(role(:tab, "References"))
  expect ["weak", "cut", "loops back", "dead holder"].map(word => found_by(tab, word))
    == ["app", "app", "shared", "left lost"]
}

fn found_by(tab: BrowserTab, search: Str) -> Text {
  tab.type("Search", search)
  wait(1s)
  tab.texts(css(".tables tbody tr > :first-child .name")).join(" ")
}

test "centering from far down the table brings the answer into view" {
  tab = open_tab("/")
  tab.click(control(".tables", "Center timers"))
  wait(1s)
  expect heading(tab) == "timers is a root" and tab.bounding_box(css("#verdict")).y >= 0.0
}
