import test_tabs { css }
import ../driver { center_type, control, figures, freed, heading, open_pasted }
import ../leaks

with test_tabs

test "freeing them all takes the fewest cuts, and is one step of undo" {
  set_time_limit(120s)
  tab = open_pasted(leaks.views)
  center_type(tab, "View")
  tab.click("Free them all with 2 cuts")
  expect tab.texts(css(".cuts .ends > *")) == ["app →", "bus", "app →", "cache"]
  expect freed(tab) == "285 B" and tab.texts(css(".block.is-alive .name")) == ["app", "logo"]
  expect heading(tab) == "No View objects would be left"
    and tab.count(css("#verdict .primary")) == 0
  tab.click("Undo")
  expect tab.count(css(".cuts")) == 0
  expect tab.texts(css(".suggestions .ends > *")) == ["app →", "bus", "app →", "cache"]
  expect tab.texts(css(".suggestions .effect")) == ["frees 75 B", "frees 30 B"]
}

test "members that are roots stay, and the rest take the least with them" {
  set_time_limit(120s)
  tab = open_pasted(leaks.nodes)
  center_type(tab, "Node")
  expect tab.is_visible("3 members are alive. 1 member is a root and will stay.")
  tab.click("Free them all with 1 cut")
  expect tab.is_visible(control(".cuts", "Restore x → a")) and freed(tab) == "60 B"
  expect figures(tab) == "Alive 1 Own size 1 B Retains 8 B Freed 2 Garbage 0"
  expect tab.count(css("#verdict .primary")) == 0
}
