// A name that doesn't fit keeps its end, and the pointer or the keyboard shows all of it.
import test_tabs { BrowserTab, css, role, wait }
import ./driver { control, open_pasted }

with test_tabs

const login = "com.example.app.ui.LoginActivity@1"
const gallery = "com.example.app.ui.GalleryActivity@2"

// The tooltip that the pointer brings. A scroll hides it, so the pointer leaves and comes again.
fn tip_at(tab: BrowserTab, target: Str) -> Text {
  tab.hover(target)
  tab.point_at(css(".page"), 1.0, tab.bounding_box(target).y - tab.bounding_box(css(".page")).y)
  wait(1s)
  tab.hover(target)
  wait(1s)
  tab.texts(role(:tooltip)).join("")
}

// How many pixels of each name are out of sight, to its left and to its right.
fn hidden_parts(tab: BrowserTab, selector: Str, showing: Str) -> List<(F64, F64)> {
  names = tab.bounding_boxes(css("{selector} > bdi", showing: showing))
  boxes = tab.bounding_boxes(css(selector, showing: showing))
  expect names.size == boxes.size
  List.filled_by(names.size, at => {
    (name, box) = (names[at], boxes[at])
    (max(0.0, box.x - name.x).round(), max(0.0, name.x + name.width - box.x - box.width).round())
  })
}

test "long names that start alike are told apart by their ends, and short ones are left alone" {
  set_time_limit(120s)
  var text = "app 10 root\n"
  for at, name in [login, gallery, "#old", "/export", "items[]"] {
    text.add("{name} {5 - at}MB\napp -> {name}\n")
  }

  tab = open_pasted(text)
  tab.resize(each(1400, 375), 800)
  tab.click(control(".holders", "Center app"))
  tab.click(role(:tab, "References"))
  for panel in [".holdings", ".suggestions", ".tables"] {
    for name in [login, gallery] {
      expect tip_at(tab, control(panel, "Center {name}")).ends_with(name)
      expect hidden_parts(tab, "{panel} .clipped", name).map(parts => parts.1) == [0.0]

      // That's room for a dozen letters, and more than "Activity@1".
      expect tab.bounding_box(css("{panel} .clipped", text: name)).width >= 100.0
    }

    for name in ["#old", "/export", "items[]"] {
      if panel == ".suggestions" and name == "items[]" { continue }  // It's the fifth biggest.
      expect hidden_parts(tab, "{panel} .clipped", name) == [(0.0, 0.0)]
      expect tab.count(css("{panel} bdi:dir(ltr)", text: name)) == 1
    }
  }
}

// Everything that's drawn on one line, apart from the map and a reference's label.
const lines = ".clipped:not(.map *, .cutter *)"

const start = "com.example.".repeat(12)

type Screen = object | kind | kinds

// Between them, the screens have a long name in each place that shows one. The bundle is large
// enough for a line of its own.
fn open_screen(screen: Screen, width: Int) -> BrowserTab {
  var text = "{start}app 1 {start}App root\n{start}view 9 {start}View\n{start}icon 2 {start}Icon\n"
  text.add("{start}app -> {start}view\n{start}view -> {start}icon\n")
  text.add("{start}app -> {start}icon weak\n".repeat(if screen is :kinds { 11 } else { 1 }))
  tab = open_pasted(text)
  tab.resize(width, 500)
  match screen {
    :object => {
      tab.click(role(:tab, "References"))
      tab.press_in(css(".tables tr:last-child .marker"), "enter")
      tab.press_in(css(".needed .cutter"), "enter")
    }
    :kind => tab.press_in(css(".hub .kind"), "enter")
    :kinds => {
      tab.click(role(:tab, "Types"))
      tab.press_in(control(".tables", "Center type {start}Icon"), "enter")
      tab.press_in(css(".holders .cutter.is-weak"), "enter")
    }
  }

  tab.focus("Help")
  tab
}

fn check_tip(tab: BrowserTab, selector: Str) {
  tip = tip_at(tab, css(selector))
  for name in tab.texts(css("{selector} bdi")) { expect tip.contains(name) }
  box = tab.bounding_box(role(:tooltip))
  expect box.x >= 0.0 and box.x + box.width <= 375.0
  expect not tab.overflows_horizontally(role(:tooltip))
}

test "every name that doesn't fit keeps its end, and is whole when Tab reaches it" {
  set_time_limit(5m)
  tab = open_screen(each(Screen.all), each(1400, 375))
  names = tab.count(css(lines, showing: start))
  var reached = 0
  for _ in 0..80 {
    if reached == names { break }
    tab.press("tab")
    focused = css(":is(button, [data-tip]):focus {lines}", showing: start)
    reached += tab.count(focused)
    expect tab.count(focused) == 0 or not tab.overflows_horizontally(focused)
  }

  expect reached == names
  tab.focus("Help")
  expect hidden_parts(tab, lines, start).all(((left, right)) => left > 0.0 and right == 0.0)

  // Nor is a name anywhere else too wide for its place.
  expect ["html", ".panel", "h2", ".hub", "tbody tr > *"].filter(
    it => tab.overflows_horizontally(css(it))
  ) == []
}

test "pointing at a name shows all of it, in each place" {
  set_time_limit(5m)
  (screen, places) = each(
    (Screen.object, [".holders", ".holdings", ".chain li:first-child", ".cuts", ".needed"]),
    (
      Screen.kind,
      [
        ".holders",
        ".members",
        ".suggestions",
        ".tables tbody tr:first-child > :first-child",
        ".tables tbody tr:first-child > :nth-child(2)",
      ],
    ),
    (
      Screen.kinds,
      [
        ".cuts",
        ".holders li:first-child",
        ".holders li:last-child",
        ".members",
        ".tables tbody tr:first-child",
      ],
    ),
  )
  tab = open_screen(screen, 375)
  for place in places {
    check_tip(tab, "{place} :is(.object, .ends, .tables button.name, .kind)")
  }
}

test "the finder keeps each name's end, and shows all of the one that's pointed at or active" {
  set_time_limit(120s)
  width = each(1400, 375)
  tab = open_screen(:kind, width)
  tab.type("Find an object", "example")
  expect not tab.overflows_horizontally(css("[role=listbox]"))
  for at in 1..=6 {
    expect tab.count(css("[role=option][aria-selected=true]:nth-child({at})")) == 1
    expect not tab.overflows_horizontally(css("[role=option][aria-selected=true] .clipped"))
    others = hidden_parts(tab, "[role=option]:not([aria-selected=true]) .clipped", start)
    expect others.size == 5 and others.all(((_, right)) => right == 0.0)
    tab.press("down")
  }

  // Each is reached through the tooltip of the one above.
  for at in 2..=6 {
    name = css("[role=option]:nth-child({at}) .clipped")
    tab.hover(name)
    wait(1s)
    expect tab.texts(role(:tooltip)) == tab.texts(name)
  }
}

test "a name that's written from right to left keeps its end too" {
  set_time_limit(120s)
  name = "שלום".repeat(20)
  tab = open_pasted("app 1 root\n{name} 2\napp -> {name}")
  expect hidden_parts(tab, lines, name).all(((left, right)) => left == 0.0 and right > 0.0)
}
