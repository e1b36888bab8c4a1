import test_tabs { css }
import ../driver { chain_names, open_pasted }

with test_tabs

test "a long chain shows its ends, and the rest when asked" {
  set_time_limit(120s)
  var text = "n0 1 root\n"
  for id in 1..=10 { text.add("n{id} 1\nn{id - 1} -> n{id}\n") }
  tab = open_pasted(text)
  tab.type("Find an object", "n10")
  tab.press("enter")
  expect chain_names(tab) == ["n0", "n1", "n2", "n3", "n8", "n9", "n10"]
  tab.click("4 more…")
  expect chain_names(tab) == List.filled_by(11, id => "n{id}")
  expect tab.texts(css(".chain .effect")) == List.filled_by(10, id => "frees {10 - id} B")
}
