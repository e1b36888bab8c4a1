// What the page says, and what a reload brings back, when the browser's storage runs short.
import json
import random
import test_tabs { BrowserTab, css, open_tab, role, wait }
import ./driver { editor_field, freed, heading }

with test_tabs

test "a save that fails is reported, and leaves the last one that didn't" {
  tab = open_tab("/")
  tab.click("Free it with 2 cuts")
  tab.set_storage_full(true)
  tab.click("Restore all")
  expect tab.has_text(role(:alert), "couldn't be saved")
  tab.reload()
  expect freed(tab) == "23.6 MB"
}

test "text that outgrows the storage leaves the last text that fit" {
  set_time_limit(5m)
  typed = "app 10 root\nx 5\napp -> x"
  tab = open_tab("/")
  tab.click("Paste your own")
  tab.type(editor_field, typed)
  tab.paste(editor_field, "\n# {"x".repeat(997)}".repeat(5400))
  expect tab.has_text(role(:alert), "couldn't be saved")
  tab.click("Close")
  tab.click("Free it with 2 cuts")
  tab.reload()
  expect freed(tab) == "23.6 MB"
  tab.click("Paste your own")
  expect tab.value(editor_field) == typed
}

// The rest play steps against a model. Sizes are in thousands of characters, beside which the rest
// of a saved session is too small to matter.
const quota = 5 * 1024 * 1024
const room = 7

// `recenter` goes from the one object to its type, or back.
type Step = write(size: Int) | explore | recenter | reload

// A text is known by its size. Centering the type makes the session one larger.
data Contents { explored: Int = 2, is_type_centered: Bool = false, draft: Int = 2 }

fn Contents.session_size(self) -> Int {
  @explored + if @is_type_centered { 1 } else { 0 }
}

// Whether the text fits beside the session, which has a copy of the explored one.
fn Contents.fits(self, draft: Int) -> Bool { draft == @explored or @session_size() + draft <= room }

fn text_of(size: Int) -> Text {
  "app 1 {"T".repeat(1000)} root\n# {"x".repeat(1000 * (size - 1))}"
}

// `kept` is what a reload should bring back.
type Expected { now: Contents = Contents {}, kept: Contents = Contents {} }

test "the session comes first for the room, and the editor keeps the last text that fit" {
  set_time_limit(5m)
  var rng = random.new(each(1..=3))
  var steps: List<Step> = [:explore, :explore, :recenter, :recenter, :recenter, :reload]
  for size in [3, 4, 5, 7, 8] { steps.push(:write(size)) }
  rng.shuffle(edit steps)
  play(steps + [:reload])
}

test "a snapshot that's too large to save leaves the text that was" {
  set_time_limit(120s)
  play([:write(3), :write(8), :explore, :recenter, :reload])
}

test "a snapshot that needs all the room is saved after one that was too large" {
  set_time_limit(120s)
  play([:write(3), :write(8), :explore, :write(7), :explore, :reload])
}

test "text gives up its room to the session, and the page says so" {
  set_time_limit(120s)
  play([:write(5), :write(each(5, 8)), :recenter, :reload])
}

fn play(steps: [Step]) {
  var expected = Expected {}
  tab = open_tab("/")
  tab.store(:session, "filler", "x".repeat(quota - 1000 * room - 500))
  tab.click("Paste your own")
  tab.paste(editor_field, text_of(2))
  tab.click("Explore")
  for step in steps {
    expected.take_step(tab, step)
    wait(1s)  // A notice has to stay.
    was_lost = expected.save()
    expect tab.has_text(css("body"), "a reload will lose the editor’s text") == was_lost
    if was_lost { tab.click(css(".toast button")) }
    expect (tab.count(role(:alert), showing: "couldn't be saved") > 0)
      == (expected.now != expected.kept)
    expect saved_text(tab).size == text_of(expected.kept.draft).size
  }
}

fn Expected.take_step(edit self, tab: BrowserTab, step: Step) {
  match step {
    :write(size) => {
      tab.click("Edit your own")
      tab.press_in(editor_field, "ctrl+a")
      tab.paste(editor_field, text_of(size))
      tab.press_in("Close", "enter")
      @now.draft = size
    }
    :explore => {
      tab.click("Edit your own")
      tab.press_in("Explore", "enter")
      if @now.draft != @now.explored { @now = Contents { explored: @now.draft, draft: @now.draft } }
    }
    :recenter => {
      tab.click(css(if @now.is_type_centered { ".members .object" } else { ".hub .kind" }))
      @now.is_type_centered = not @now.is_type_centered
    }
    :reload => {
      tab.reload()
      @now = @kept
      expect (heading(tab) != "app is a root") == @now.is_type_centered
      tab.click("Edit your own")
      expect tab.value(editor_field) == text_of(@now.draft)
      tab.click("Close")
    }
  }
}

// Returns true if the session takes the room of a text that was saved.
fn Expected.save(edit self) -> Bool {
  was_apart = @kept.draft != @kept.explored
  if @now.session_size() <= room {
    @kept = Contents { ..@now, draft: if was_apart { @kept.draft } else { @now.explored } }
  }

  if @kept.fits(@now.draft) { @kept.draft = @now.draft }
  if @kept.fits(@kept.draft) { return false }
  @kept.draft = @kept.explored
  true
}

// What the editor would have after a reload, which can't be tried without losing what's unsaved.
fn saved_text(tab: BrowserTab) -> Text {
  draft = json.decode<Text>(tab.stored(:session, "draft") else `""`)
  if not draft.is_empty() { return draft }
  json.decode<Explored>(tab.stored(:session, "session") else panic("nothing is saved")).pasted
}

data Explored { pasted: Text }

Explored is json.Json
