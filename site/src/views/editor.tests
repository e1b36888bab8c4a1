import test_tabs { css, open_tab }
import ../driver { chain_names, choose, control, editor_field, freed, heading, open_pasted }

with test_tabs

test "a pasted snapshot opens at the object that retains the most" {
  tab = open_tab("/")
  tab.click("Free it with 2 cuts")
  tab.click(control(".holdings", "Center slides"))
  tab.click("Paste your own")
  expect tab.is_disabled("Explore")
  tab.click("Use this example")
  tab.click("Explore")
  expect heading(tab) == "Why is cache still alive?" and chain_names(tab) == ["window", "cache"]
  expect tab.is_visible("4 objects (1 root), 4 references (1 weak)")
  expect freed(tab) == "0 B" and tab.is_disabled("Undo") and not tab.is_visible("Back")
}

test "mistakes are listed by line, and go as they're mended" {
  set_time_limit(120s)
  tab = open_pasted("app 1kB root\n\ncache big\napp -> cahce")
  expect tab.texts(css(".problems li"))
    == ["Line 3: “big” isn’t a size. Write a name and then its size, as in photo 1.5MB."]
  tab.type(editor_field, "app 1kB root\n\ncache 5\napp -> cahce")
  expect tab.texts(css(".problems li"))
    == ["Line 4: No object is called “cahce”. Add a line with its name and size."]
  tab.type(editor_field, "a\nb\nc\nd\ne\nf")
  expect tab.texts(css(".problems li")).last() == "And 2 more."
}

test "closing the dialog keeps both the draft and the experiment" {
  tab = open_tab("/")
  tab.click("Free it with 2 cuts")
  tab.click("Paste your own")
  tab.type(editor_field, "half typed")
  tab.click("Explore")
  tab.press("escape")
  expect freed(tab) == "23.6 MB"
  tab.click("Paste your own")
  expect tab.value(editor_field) == "half typed"
}

test "a dropped file opens at once, unless it has a mistake or isn't text" {
  tab = open_tab("/")
  tab.add_file("rootless.txt", "text/plain", "app 8".bytes)
  tab.add_file("heap.bin", "application/octet-stream", [0xff, 0xc0])
  tab.add_file("heap.txt", "text/plain", "app 8 root".bytes)
  tab.click("Paste your own")
  tab.drop_files(editor_field, ["rootless.txt"])
  expect tab.has_text(css(".problems"), "There’s no root")
  tab.drop_files(editor_field, ["heap.bin"])
  expect tab.value(editor_field) == "app 8" and tab.is_visible("That file isn’t UTF-8 text.")
  tab.drop_files(editor_field, ["heap.txt"])
  expect heading(tab) == "app is a root" and not tab.is_visible(editor_field)
}

test "a pasted snapshot is still there after a look at a sample" {
  tab = open_pasted("only 0 root")
  expect tab.is_visible("There are no bytes here to draw.")
  choose(tab, "API server")
  expect chain_names(tab) == ["global", "modules", "metrics", "/export"]
  tab.hover(control(".holdings", "Cut /export → export.rows (rows)"))
  choose(tab, "Your snapshot")
  expect heading(tab) == "only is a root"
  expect tab.is_visible("Nothing refers to it.") and tab.is_visible("It refers to nothing.")
}

test "choosing the open snapshot again keeps its cuts" {
  tab = open_tab("/")
  tab.click("Free it with 2 cuts")
  choose(tab, "Photo gallery")
  expect freed(tab) == "23.6 MB"
}

test "exploring the same text again keeps its cuts" {
  set_time_limit(120s)
  tab = open_pasted("app 1 root\ncache 20\napp -> cache")
  tab.click("Free it with 1 cut")
  tab.click("Edit your own")
  tab.click("Explore")
  expect freed(tab) == "20 B" and tab.is_enabled("Undo")
}

test "a look at another snapshot keeps this one's cuts" {
  tab = open_tab("/")
  tab.click("Free it with 2 cuts")
  choose(tab, "API server")
  choose(tab, "Photo gallery")
  expect freed(tab) == "23.6 MB"
}

test "a file doesn't replace what's been typed without asking" {
  set_time_limit(120s)
  tab = open_tab("/")
  tab.add_file("heap.txt", "text/plain", "app 8 root".bytes)
  tab.click("Paste your own")
  tab.type(editor_field, "half typed")
  tab.drop_files(editor_field, ["heap.txt"])
  expect tab.is_visible(editor_field) and tab.value(editor_field) == "half typed"
  tab.click("Keep my text")
  expect tab.value(editor_field) == "half typed" and not tab.is_visible("Replace it")
  tab.drop_files(editor_field, ["heap.txt"])
  tab.click("Replace it")
  expect heading(tab) == "app is a root"
}

test "a second file doesn't drop the first one's cuts or marks without saying so" {
  set_time_limit(120s)
  tab = open_tab("/")
  tab.add_file("first.txt", "text/plain", "app 1 root\ncache 20\napp -> cache".bytes)
  tab.add_file("second.txt", "text/plain", "app 8 root".bytes)
  tab.click("Paste your own")
  tab.drop_files(editor_field, ["first.txt"])
  (button, work, bytes) =
    each(("Free it with 1 cut", "cuts", "20 B"), ("Mark app → cache as needed", "marks", "0 B"))
  tab.click(button)
  tab.click("Edit your own")
  tab.drop_files(editor_field, ["second.txt"])
  expect tab.is_visible("Exploring this will drop the {work} in your snapshot.")
  expect tab.value(editor_field) == "app 8 root" and freed(tab) == bytes
}

test "a file's lines are the ones that the editor shows, however they end" {
  set_time_limit(120s)
  end = each("\n", "\r\n", "\r")
  tab = open_tab("/")
  tab.add_file("bad.txt", "text/plain", "app 1 root # main{end}{end}cache big{end}".bytes)
  tab.add_file("good.txt", "text/plain", "app 1 root # main{end}cache 20{end}app -> cache".bytes)
  tab.click("Paste your own")
  tab.drop_files(editor_field, ["bad.txt"])
  expect tab.texts(css(".problems b")) == ["Line 3:"]
  tab.drop_files(editor_field, ["good.txt"])
  expect tab.is_visible("2 objects (1 root), 1 reference (0 weak)")
}

test "a copy of the open app starts with no cuts, and the app keeps its own" {
  set_time_limit(120s)
  tab = open_tab("/")
  for button in ["Free it with 2 cuts", "Paste your own", "Start from the open app", "Explore"] {
    tab.click(button)
  }

  expect tab.texts(css(".about > *"))
    == ["Your snapshot", "29 objects (2 roots), 41 references (3 weak)"]
  expect heading(tab) == "Why is lightbox still alive?" and freed(tab) == "0 B"
  choose(tab, "Photo gallery")
  expect freed(tab) == "23.6 MB" and tab.is_disabled("Undo")
}
