import test_tabs
import ../rules/work { Work }
import ../testing/flat_strip { draw, strip_color }
import ../testing/palette { cream, navy }
import ../testing/strokes { stroke_through }
import ../testing/tabs { load, open_page }

with test_tabs

test "an example with the same twist replaces all of a small drawing" {
  tab = open_page()
  draw(tab, [(0, 310)])
  expect strip_color(tab, 0, 310) == navy
  tab.click("Examples")
  tab.click("The sea, on a Möbius band")
  tab.click("Pen")
  expect strip_color(tab, 0, 310) == cream

  // This is a crest of the waves, which are the example's first stroke.
  expect strip_color(tab, 80, 116) == "#1a6fd4"
}

test "undoing the erasure of an early stroke brings that one back" {
  tab = open_page()
  draw(tab, [(-200, 100)])
  draw(tab, [(200, 100)])
  tab.click("Eraser")
  draw(tab, [(-200, 100)])
  expect [-200, 200].map(ahead => strip_color(tab, ahead, 100)) == [cream, navy]
  tab.click("Undo")
  expect [-200, 200].map(ahead => strip_color(tab, ahead, 100)) == [navy, navy]
}

test "work with just as many strokes replaces the ink" {
  tab = open_page()
  draw(tab, [(-200, 100)])
  load(tab, Work { strokes: [stroke_through([(1920 + 200, 100)])] })
  expect [-200, 200].map(ahead => strip_color(tab, ahead, 100)) == [cream, navy]
}
