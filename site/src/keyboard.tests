// Nothing traps the keyboard. From any control of a dialog, in any of its states, Tab and Shift+Tab
// lead to the next one and the one before, and type nothing.
import test_tabs { BrowserTab, css, open_tab }
import ./driver { editor_field, heading }

with test_tabs

type State = empty | typed | selected | refused | asking

fn open_editor(state: State) -> BrowserTab {
  tab = open_tab("/")
  tab.add_file("heap.txt", "text/plain", "app 8 root".bytes)
  tab.press("e")
  if state is not :empty { tab.paste(editor_field, "  app 10 root\n\tx big") }
  match state {
    :empty | :typed => {}
    :selected => tab.press("ctrl+a")
    :refused => tab.click("Explore")
    :asking => tab.drop_files(editor_field, ["heap.txt"])
  }

  tab
}

table buttons(state: State) -> List<Text> {
  :empty  => ["Load a file", "Use this example", "Start from the open app", "Close"]
  :asking => ["Replace it", "Keep my text", "Load a file", "Close", "Explore"]
  else    => ["Load a file", "Close", "Explore"]
}

test "Tab and Shift+Tab go through all of the editor's controls, and leave its text alone" {
  set_time_limit(120s)
  state = each(State.all)
  tab = open_editor(state)
  (text, stops) = (tab.value(editor_field), [Text(editor_field)] + buttons(state))
  tab.focus(editor_field)
  for (key, path) in [("tab", stops), ("shift+tab", stops.reversed())] {
    for stop in path[1..] {
      tab.press(key)
      expect tab.is_focused(stop) and tab.value(editor_field) == text
    }
  }

  tab.press("shift+tab")
  expect not tab.is_focused(editor_field) and tab.value(editor_field) == text
  tab.press_in(editor_field, "escape")
  expect tab.count(css("dialog")) == 0
  tab.press("e")
  expect tab.value(editor_field) == text
}

test "a snapshot is pasted and explored with no pointer" {
  set_time_limit(120s)
  tab = open_tab("/")
  tab.press("e")
  expect tab.is_focused(editor_field)
  tab.paste(editor_field, "app 10 root\nx 5\napp -> x")
  for _ in buttons(:typed) { tab.press("tab") }
  tab.press("enter")
  expect heading(tab) == "Why is x still alive?"
}

test "Tab and Shift+Tab leave each of the page's other fields, and type nothing" {
  (other, key) = (each("Find an object", "Search"), each("tab", "shift+tab"))
  tab = open_tab("/")
  tab.type(other, "light")
  tab.press(key)
  expect not tab.is_focused(other) and tab.value(other) == "light"
}
