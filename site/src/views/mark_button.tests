import test_tabs { BrowserTab, css, open_blank_tab, role, wait }
import ../driver { control, freed, listed, mark, open_views }
import ../fixtures

with test_tabs

test "a reference is marked where it's listed, and unmarked there or beside the cuts" {
  set_time_limit(120s)
  tab = open_views()
  expect tab.count(css(".needed")) == 0
  tab.click(control(".suggestions", "Cut app → cache"))
  mark(tab, "cache → v3 ([2]), weak")
  tab.click(control(".suggestions", "Mark app → bus as needed"))
  tab.click(control(".cuts", "Mark app → cache as needed"))
  expect tab.is_visible("Needed (3)")
  expect listed(tab, ".needed") == ["cache → v3", "app → bus", "app → cache"]
  tab.click(control(".needed", "Unmark cache → v3 ([2]), weak as needed"))
  expect listed(tab, ".needed") == ["app → bus", "app → cache"]
  tab.click(control(".tables", "Unmark app → bus as needed"))
  tab.click(control(".cuts", "Unmark app → cache as needed"))
  expect tab.count(css(".needed")) == 0 and listed(tab, ".cuts") == ["app → cache"]
}

test "a needed reference is still cut with its bundle, or alone" {
  set_time_limit(120s)
  tab = open_views()
  mark(tab, "c3 → v3 (this)")
  expect tab.texts(css(".holders li:first-child .words > *"))
    == ["this", "3 references", "frees 40 B"]
  tab.click("Cut closure → View (this), 3 references")
  expect listed(tab, ".cuts") == ["c1 → v1", "c2 → v2", "c3 → v3"] and freed(tab) == "40 B"
  tab.click("Undo")
  expect listed(tab, ".cuts") == [] and listed(tab, ".needed") == ["c3 → v3"]
  tab.click(control(".needed", "Cut c3 → v3 (this)"))
  expect freed(tab) == "40 B" and listed(tab, ".needed") == ["c3 → v3"]
}

test "marking changes no figure, and is no step of undo" {
  set_time_limit(120s)
  tab = open_views()
  tab.click(control(".suggestions", "Cut app → bus"))
  tab.click(control(".suggestions", "Cut app → cache"))
  tab.click("Undo")
  before = all_figures(tab)
  for title in ["app → bus", "app → cache", "cache → v4 ([3]), weak"] { mark(tab, title) }
  expect all_figures(tab) == before
  for (button, bytes) in [("Redo", "285 B"), ("Undo", "75 B"), ("Restore all", "0 B")] {
    tab.click(button)
    expect freed(tab) == bytes and tab.is_visible("Needed (3)")
  }
}

fn all_figures(tab: BrowserTab) -> List<Text> {
  tab.texts(css(".freed, .zone, .block, .hub, .holders, .holdings, .members"))
}

test "a bundle's line has no mark" {
  set_time_limit(120s)
  tab = open_views(fixtures.many_views(11))
  tab.click("Cut Bus → View (listener), 11 references")
  tab.click(control(".suggestions", "Cut app → bus"))
  expect listed(tab, ".cuts") == ["Bus → View", "app → bus"]
  expect tab.count(css(".cuts .marker")) == 1
}

test "the keyboard marks and unmarks, and keeps its place" {
  set_time_limit(120s)
  tab = open_views()
  tab.focus(control(".suggestions", "Cut app → bus"))
  tab.press("tab")
  tab.press("enter")
  expect listed(tab, ".needed") == ["app → bus"]
  tab.press_in(control(".needed", "Unmark app → bus as needed"), "space")
  expect listed(tab, ".needed") == [] and tab.is_focused(css(".outcome"))
  tab.click(role(:tab, "References"))
  tab.press_in(control(".tables", "Mark app → bus as needed"), "enter")
  expect tab.is_focused(control(".tables", "Unmark app → bus as needed"))
}

test "a finger marks and unmarks on a phone" {
  set_time_limit(120s)
  tab = open_blank_tab()
  tab.add_touch_screen()
  tab.resize(360, 700)
  tab.visit("/")
  tab.tap(css(".suggestions li:first-child .marker"))
  expect listed(tab, ".needed") == ["lightbox → slides"] and freed(tab) == "0 B"
  button = tab.bounding_box(css(".needed .marker"))
  expect button.width >= 24.0 and button.height >= 24.0
  expect not tab.overflows_horizontally(css("html"))
  wait(1s)  // It's where the first button was, so a quicker tap is ignored as a double one.
  tab.tap(css(".needed .marker"))
  expect listed(tab, ".needed") == []
}
