import test_tabs { becomes_true, css }
import ../helpers { open_page }

with test_tabs

test "the arrow keys scroll a loop's sides, when they're too long for the window" {
  tab = open_page()
  tab.click("Look closer")
  tab.press("tab")
  expect tab.is_focused(css(".sides"))
  side = css(".sides figure:first-child canvas")
  left = tab.bounding_box(side).x
  tab.press("right")
  expect becomes_true(5s, () => tab.bounding_box(side).x < left)
}
