import test_tabs
import ../testing/flat_strip { draw, strip_color }
import ../testing/palette { cream, navy }
import ../testing/tabs { open_page }

with test_tabs

test "rubbing across a copy erases that whole stroke, and no other" {
  tab = open_page()
  draw(tab, [(-200, 240), (200, 240)])
  tab.type("Copies", "4 a lap")
  tab.click("Flip every other")
  draw(tab, [(-100, 100), (100, 100)])
  tab.click("Turn over")
  tab.click("Eraser")

  // The ink that shows through from the other face is out of reach.
  draw(tab, [(0, 240)])

  // This is one quick move, and neither of its ends is on the ink.
  draw(tab, [(960, 310), (960, 450)])
  tab.click("Turn over")
  expect strip_color(tab, 0, 100) == cream and strip_color(tab, 0, 240) == navy
  tab.click("Undo")
  expect strip_color(tab, 0, 100) == navy
}
