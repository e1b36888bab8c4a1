import test_tabs { css, open_tab }
import ./driver { control }

with test_tabs

test "the page opens at the gallery's leak, with its shortest chain" {
  tab = open_tab("/")
  expect tab.texts(css(".focus h2")) == ["Why is lightbox still alive?"]
  expect tab.is_visible("2 separate routes lead to it from the roots, so no single cut frees it.")
  expect tab.texts(css(".chain .object .name")) == ["window", "listeners", "onResize", "lightbox"]
  tab.click(control(".chain", "Center window"))
  expect tab.texts(css(".focus h2")) == ["window is a root"]
  expect tab.count(css(".chain")) == 0
}
