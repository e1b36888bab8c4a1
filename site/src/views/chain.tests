import test_tabs { BrowserTab, css }
import ../driver { chain_names, open_pasted }

with test_tabs

// Centers the last object of a list that hangs from a root by this many references.
fn open_chain(links: Int) -> BrowserTab {
  var text = "n0 1 root\n"
  for id in 1..=links { text.add("n{id} 1\nn{id - 1} -> n{id}\n") }
  tab = open_pasted(text)
  tab.type("Find an object", "n{links}")
  tab.press("enter")
  tab
}

test "a long chain shows its ends, and the rest when asked" {
  set_time_limit(120s)
  tab = open_chain(10)
  expect chain_names(tab) == ["n0", "n1", "n2", "n3", "n8", "n9", "n10"]
  tab.click("4 more…")
  expect chain_names(tab) == List.filled_by(11, id => "n{id}")
  expect tab.texts(css(".chain .effect")) == List.filled_by(10, id => "frees {10 - id} B")
}

test "a chain never hides just one reference" {
  set_time_limit(120s)
  (links, shown, button) = each((7, 7, ""), (8, 6, "2 more…"))
  tab = open_chain(links)
  expect tab.count(css(".chain .cutter")) == shown
  expect tab.texts(css(".chain .ghost")).join("") == button
}

test "a press shows fifty more references" {
  set_time_limit(120s)
  tab = open_chain(60)
  tab.click("54 more…")
  expect tab.texts(css(".chain .ghost")) == ["4 more…"]
}
