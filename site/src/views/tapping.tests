// Tapping a line of ink with the scissors makes it the cut.
import test_tabs { css }
import ../testing/flat_strip { draw, scroll_to, strip_color }
import ../testing/palette { cream, navy }
import ../testing/tabs { open_page, saved_work }

with test_tabs

test "tapping a lengthwise line with the scissors cuts along it, and keeps its ink" {
  tab = open_page()
  tab.click("0 half twists")
  tab.type("Copies", "4 a lap")
  tab.click("Flip every other")
  draw(tab, [(-300, 100), (0, 140), (300, 100)])
  tab.click("Scissors")

  // This copy is flipped, so it wanders about a line that's three quarters of the way down.
  draw(tab, [(960, 340)])
  expect tab.texts(css(".loop .facts li:nth-child(3)"))
    == ["same length, 3/4 as wide", "same length, 1/4 as wide"]
  expect strip_color(tab, 960, 340) == navy
}

test "tapping a crosswise line with the scissors cuts nothing" {
  tab = open_page()
  draw(tab, [(0, 50), (0, 400)])
  tab.click("Scissors")
  draw(tab, [(0, 200)])
  expect tab.is_visible("These scissors only cut lengthwise. Drag from side to side.")
  expect tab.is_disabled("Mend all cuts")
}

test "a line that's tapped beyond the tape is cut on the face where it was tapped" {
  tab = open_page()
  scroll_to(tab, 3600)
  draw(tab, [(600, 120), (1000, 120)])
  tab.click("Scissors")
  draw(tab, [(800, 120)])
  tab.click("0 half twists")
  expect tab.texts(css(".loop .facts li:nth-child(3)"))
    == ["same length, 3/4 as wide", "same length, 1/4 as wide"]
}

test "the eraser and the scissors take the line that they're on, and not a later one beside it" {
  tab = open_page()
  tab.click("0 half twists")
  draw(tab, [(-400, 130), (400, 130)])
  draw(tab, [(-400, 152), (400, 152)])
  tab.click("Eraser")
  draw(tab, [(0, 130)])
  expect [130, 152].map(down => strip_color(tab, 0, down)) == [cream, navy]
  tab.click("Undo")
  tab.click("Scissors")
  draw(tab, [(0, 130)])
  expect saved_work(tab).band.cuts == [3]
}
