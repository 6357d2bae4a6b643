import test_tabs { css, wait }
import ../testing/flat_strip { draw, strip_color }
import ../testing/palette { cream, navy }
import ../testing/strokes { stroke_through }
import ../testing/tabs { headline, load, open_page, saved_work, strokes_saved }

with test_tabs

test "a stroke, a cut, a twist and new paper can each be undone and redone" {
  set_time_limit(120s)
  tab = open_page()
  expect tab.is_disabled("Undo") and tab.is_disabled("Redo")
  draw(tab, [(-200, 100), (200, 100)])
  tab.click("Scissors")
  tab.click("Cut down the middle")
  tab.click("2 half twists")
  tab.click("2 half twists")
  tab.click("New paper")
  expect headline(tab) == "1 loop with 2 sides" and strip_color(tab, 0, 100) == cream
  tab.click("Undo")
  expect headline(tab) == "2 linked loops" and strip_color(tab, 0, 100) == navy
  tab.click("Undo")
  expect headline(tab) == "1 loop with 2 sides"
  tab.press("ctrl+z")
  expect headline(tab) == "1 loop with 1 side" and strip_color(tab, 0, 100) == navy
  tab.click("Undo")
  expect strip_color(tab, 0, 100) == cream and tab.is_disabled("Undo")
  tab.press("ctrl+shift+z")
  expect strip_color(tab, 0, 100) == navy
}

test "undoing a cut while the scissors are still going stops them" {
  tab = open_page(is_calm: false)
  tab.press("s")
  tab.click("Cut at a third")
  wait(1s)
  expect tab.is_visible("Skip")
  tab.click("Undo")
  expect not tab.is_visible("Skip") and strip_color(tab, -100, 100) == cream
  expect headline(tab) == "1 loop with 1 side"
}

test "Undo brings back all that one rub of the eraser took, even if that's over 200 strokes" {
  tab = open_page()
  dots = Work { strokes: List.filled_by(201, i => stroke_through([(920 + 10 * i, 100)])) }
  load(tab, dots)
  tab.click("Eraser")
  draw(tab, [(-1100, 100), (1100, 100), (-1100, 100)])
  expect strokes_saved(tab) == 0
  tab.click("Undo")
  expect strokes_saved(tab) == 201
  expect saved_work(tab) == dots and tab.is_disabled("Undo")
}

test "Undo goes back 200 changes, and no further" {
  set_time_limit(360s)
  tab = open_page()
  tab.resize(700, 500)  // Small canvases make the many changes quicker.
  for _ in 0..201 { tab.click(css("#strip")) }
  expect strokes_saved(tab) == 201
  for _ in 0..200 { tab.press("ctrl+z") }
  expect strokes_saved(tab) == 1 and tab.is_disabled("Undo")
}
