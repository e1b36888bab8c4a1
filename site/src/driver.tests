// Steps that the page tests share. An object or a reference may be drawn in several panels at once,
// so each step says which panel it means.
import test_tabs { BrowserTab, css, open_tab, role }
import ./fixtures

pub const editor_field = "Objects and references"

pub fn control(panel: Str, label: Str) -> Text { css("{panel} [aria-label=\"{label}\"]") }

pub fn heading(tab: BrowserTab) -> Text { tab.texts(css(".focus h2")).join("") }
pub fn freed(tab: BrowserTab) -> Text { tab.texts(css(".freed strong")).join("") }
pub fn chain_names(tab: BrowserTab) -> List<Text> { tab.texts(css(".chain .object .name")) }

pub fn open_pasted(text: Str) -> BrowserTab {
  tab = open_tab("/")
  tab.click("Paste your own")
  tab.paste(editor_field, text)
  tab.click("Explore")
  tab
}

pub fn choose(tab: BrowserTab, title: Str) {
  tab.click("Choose a snapshot")
  tab.click(role(:menuitemradio, title))
}

pub fn figures(tab: BrowserTab) -> Text { tab.texts(css(".hub dl > *")).join(" ") }

pub fn center_type(tab: BrowserTab, title: Str) {
  tab.click(role(:tab, "Types"))
  tab.click(control(".tables", "Center type {title}"))
}

// Explores a snapshot, and centers its type View.
pub fn open_views(text: Str = fixtures.views) -> BrowserTab {
  tab = open_pasted(text)
  center_type(tab, "View")
  tab
}

pub fn mark(tab: BrowserTab, title: Str) {
  tab.click(role(:tab, "References"))
  tab.click(control(".tables", "Mark {title} as needed"))
}

// The lines of the cuts, the needed references or the suggestions.
pub fn listed(tab: BrowserTab, panel: Str) -> List<Text> {
  tab.texts(css("{panel} .ends > *")).chunks(2).map(ends => ends.join(" "))
}
