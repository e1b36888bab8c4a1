// What a reload brings back, from this version of the page or from another. full_storage.tests has
// the saves that fail, and no_lost_work.tests mixes reloads with other steps at random.
import test_tabs { css, open_tab }
import ./driver {
  center_type, choose, control, editor_field, freed, heading, listed, open_pasted, open_views,
}
import ./fixtures
import ./samples/samples { Sample }

with test_tabs

const listing = "app 1 root\ncache 20\nphoto 300\napp -> cache\ncache -> photo"

test "a reload keeps the snapshot, its cuts and the centered object" {
  tab = open_pasted(listing)
  tab.click(control(".holdings", "Center photo"))
  tab.click("Free it with 1 cut")
  tab.reload()
  tab.reload()
  expect heading(tab) == "photo would be freed" and freed(tab) == "300 B"
  tab.click("Edit your own")
  expect tab.value(editor_field) == listing
}

test "a reload keeps a centered type, even the group that has none" {
  set_time_limit(120s)
  tab = open_pasted(listing)
  tab.click(control(".hub", "Center type (no type)"))
  tab.reload()
  expect heading(tab) == "Why are (no type) objects still alive?"
  tab.click(control(".members", "Center photo"))
  tab.reload()
  expect heading(tab) == "Why is photo still alive?"
}

test "a session that was saved before types could be centered still opens" {
  tab = open_tab("/")
  tab.store(
    :session,
    "session",
    `{"origin":"pasted","pasted":"a 1 root\nb 2\nc 4\na -> b\nb -> c","cuts":[1],"centered":2,"other_cuts":[]}`,
  )
  tab.reload()
  expect heading(tab) == "c would be freed" and freed(tab) == "4 B"
}

test "a session that was saved before there were marks still opens" {
  tab = open_tab("/")
  tab.store(
    :session,
    "session",
    `{"origin":"pasted","pasted":"a 1 root\nb 2 Leak\na -> b","cuts":[0],"centered":0,"other_cuts":[],"centered_kind":"Leak"}`,
  )
  tab.reload()
  expect heading(tab) == "No Leak objects would be left" and listed(tab, ".needed") == []
}

test "a mark outlasts a reload and another snapshot, but not an edit" {
  set_time_limit(120s)
  tab = open_views()
  tab.click(control(".suggestions", "Mark app → cache as needed"))
  tab.reload()
  choose(tab, "Stock ticker")
  expect listed(tab, ".needed") == []
  choose(tab, "Your snapshot")
  center_type(tab, "View")
  expect listed(tab, ".needed") == ["app → cache"] and tab.is_visible("Free them all with 3 cuts")
  tab.click("Edit your own")
  tab.type(editor_field, fixtures.views + "\nextra 1")
  expect tab.is_visible("Exploring this will drop the marks in your snapshot.")
  tab.click("Explore")
  expect listed(tab, ".needed") == []
  tab.reload()
  expect listed(tab, ".needed") == [] and tab.count(control(".tables", "Center extra")) == 1
}

test "two snapshots with the same cuts and marks each keep their own order" {
  set_time_limit(120s)
  chat = Source.sample(:chat)
  saved = Saved {
    origin: :pasted,
    pasted: listing,
    cuts: [1, 0],
    other_cuts: [(chat, [0, 1])],
    marks: [(:pasted, [1, 0]), (chat, [0, 1])],
  }

  tab = open_tab("/")
  tab.store(:session, "session", json.encode(saved))
  tab.reload()
  choose(tab, "Chat client")
  expect json.decode<Saved>(tab.stored(:session, "session") else panic("nothing is saved")).cuts
    == [0, 1]
  choose(tab, "Your snapshot")
  for panel in [".cuts", ".needed"] {
    expect listed(tab, panel) == ["cache → photo", "app → cache"]
  }
}

test "a reload keeps what's been typed and not yet explored" {
  set_time_limit(120s)
  tab = open_pasted("half typed")
  tab.reload()
  tab.click("Paste your own")
  expect tab.value(editor_field) == "half typed"
}

test "a new page saves nothing until it's changed, and then saves even a change back" {
  tab = open_tab("/")
  tab.press("ctrl+z")
  expect tab.stored_keys(:session) == []
  tab.click("Free it with 2 cuts")
  tab.click("Undo")
  tab.reload()
  expect freed(tab) == "0 B" and tab.stored_keys(:session).has("session")
}

test "two tabs keep separate experiments" {
  set_time_limit(120s)
  first = open_pasted(listing)
  second = open_tab("/")
  second.click("Free it with 2 cuts")
  first.click("Free it with 1 cut")
  first.reload()
  second.reload()
  expect freed(first) == "320 B" and freed(second) == "23.6 MB"
}

test "saved ids that don't fit their snapshot are dropped" {
  saved = each(
    Saved { cuts: [900], centered: 900 },
    Saved { marks: [(:sample(:gallery), [900])], centered: 900 },
    Saved { centered_kind: "lightbox" },
    Saved { origin: :pasted, pasted: "no snapshot", cuts: [2], centered: 1 },
  )
  tab = open_tab("/")
  tab.store(:session, "session", json.encode(saved))
  tab.reload()
  expect heading(tab) == "Why is lightbox still alive?" and not tab.is_visible("Restore all")
  expect tab.texts(css(".outcome h2")) == ["Would be freed", "Biggest single cuts"]
}

test "a saved snapshot that this version refuses is shown with its mistake, however it's opened" {
  set_time_limit(120s)
  origin: Source = each(:pasted, :sample(:chat))
  (pasted, mistake) = each(("app 1 root\ncache big", "Line 2:"), ("app 1", "There’s no root"))
  tab = open_tab("/")
  tab.store(:session, "session", json.encode(Saved { origin, pasted }))
  tab.reload()
  if origin is not :pasted { choose(tab, "Your snapshot") }
  expect tab.texts(css(".problems")).join("").starts_with(mistake)
  expect tab.value(editor_field) == pasted
}

test "a saved snapshot that this version refuses costs no other snapshot its cuts" {
  set_time_limit(120s)
  tab = open_tab("/")
  tab.click("Free it with 2 cuts")
  var saved = json.decode<Saved>(tab.stored(:session, "session") else panic("nothing is saved"))
  saved.other_cuts = [(saved.origin, saved.cuts)]
  (saved.origin, saved.pasted, saved.cuts) = (:pasted, "app 10 root\nlist 24 Root[]", [])
  tab.store(:session, "session", json.encode(saved))
  for _ in 0..2 {
    tab.reload()
    tab.press("escape")
    expect freed(tab) == "23.6 MB"
  }
}

test "every sample keeps its cuts through reloads, whichever snapshot was open" {
  set_time_limit(120s)
  origin: Source = each(:pasted, :sample(:chat))
  pasted = each(listing, "no snapshot")
  others = Sample.all.map(sample => Source.sample(sample)).filter(other => other != origin)
  saved = Saved { origin, pasted, cuts: [0], other_cuts: others.map(other => (other, [0])) }
  tab = open_tab("/")
  tab.store(:session, "session", json.encode(saved))
  tab.reload()
  tab.reload()
  tab.press("escape")
  for sample in Sample.all {
    choose(tab, sample.title)
    expect tab.is_visible("Your cuts (1)")
  }
}
