// A name that doesn't fit keeps its end, and the pointer or the keyboard shows all of it.
import test_tabs { BrowserTab, css, role, wait }
import ./driver { control, open_pasted }

with test_tabs

const login = "com.example.app.ui.LoginActivity@1"
const gallery = "com.example.app.ui.GalleryActivity@2"

// The tooltip that the pointer brings. A scroll hides it, so the pointer leaves and comes again.
fn tip_at(tab: BrowserTab, target: Str) -> Text {
  tab.hover(target)
  tab.point_at(css(".page"), 1.0, tab.bounding_box(target).y - tab.bounding_box(css(".page")).y)
  wait(1s)
  tab.hover(target)
  wait(1s)
  tab.texts(role(:tooltip)).join("")
}

// How many pixels of each name are out of sight, to its left and to its right.
fn hidden_parts(tab: BrowserTab, selector: Str, showing: Str) -> List<(F64, F64)> {
  names = tab.bounding_boxes(css("{selector} > bdi", showing: showing))
  boxes = tab.bounding_boxes(css(selector, showing: showing))
  expect names.size == boxes.size
  List.filled_by(names.size, at => {
    (name, box) = (names[at], boxes[at])
    (max(0.0, box.x - name.x).round(), max(0.0, name.x + name.width - box.x - box.width).round())
  })
}

test "long names that start alike are told apart by their ends, and short ones are left alone" {
  set_time_limit(120s)
  var text = "app 10 root\n"
  for at, name in [login, gallery, "#old", "/export", "items[]"] {
    text.add("{name} {5 - at}MB\napp -> {name}\n")
  }

  tab = open_pasted(text)
  tab.resize(each(1400, 375), 800)
  tab.click(control(".holders", "Center app"))
  tab.click(role(:tab, "References"))
  for panel in [".holdings", ".suggestions", ".tables"] {
    for name in [login, gallery] {
      expect tip_at(tab, control(panel, "Center {name}")).ends_with(name)
      expect hidden_parts(tab, "{panel} .clipped", name).map(parts => parts.1) == [0.0]

      // That's room for a dozen letters, and more than "Activity@1".
      expect tab.bounding_box(css("{panel} .clipped", text: name)).width >= 100.0
    }

    for name in ["#old", "/export", "items[]"] {
      if panel == ".suggestions" and name == "items[]" { continue }  // It's the fifth biggest.
      expect hidden_parts(tab, "{panel} .clipped", name) == [(0.0, 0.0)]
      expect tab.count(css("{panel} bdi:dir(ltr)", text: name)) == 1
    }
  }
}
