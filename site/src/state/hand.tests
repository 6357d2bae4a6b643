import random
import test_tabs { BrowserTab, css, wait }
import ../rules/examples { Example }
import ../rules/work { Work }
import ../testing/flat_strip { begin_stroke, draw, point_on_strip, strip_pixel }
import ../testing/strokes { stroke_through }
import ../testing/tabs { load, open_page, saved_work }
import ../views/commands

with test_tabs

// A few spots on the paper, from left to right, which are level enough for the scissors.
fn any_drag(edit chance: random.Rng) -> List<(Int, Int)> {
  (left, top) = (chance.below(1000) - 1400, chance.below(380))
  var spots = List<(Int, Int)>()
  for step in 0..2 + chance.below(3) { spots.push((left + 500 * step, top + chance.below(100))) }
  spots
}

test "whatever one drag of any tool changes, one Undo takes back and one Redo does again" {
  set_time_limit(120s)
  tab = open_page()
  var chance = random.new(1)
  for name in ["Pen", "Eraser", "Scissors"] {
    load(tab, Example.sea.work())
    tab.click(name)

    // The second drag has to be a step of its own.
    for _ in 0..2 {
      before = saved_work(tab)
      draw(tab, any_drag(edit chance))
      after = saved_work(tab)
      tab.click("Undo")
      expect after != before and saved_work(tab).strokes.size == before.strokes.size
      expect saved_work(tab) == before
      tab.click("Redo")
      expect saved_work(tab) == after
    }
  }
}

test "a rub that another tab's change comes in the middle of can be undone back to that change" {
  tab = open_page()
  (first, second, other) =
    (stroke_through([(1920, 100)]), stroke_through([(2220, 100)]), stroke_through([(500, 300)]))
  load(tab, Work { strokes: [first, second] })
  tab.click("Eraser")
  begin_stroke(tab, [(0, 100)])
  load(tab, Work { strokes: [second, other] })
  point_on_strip(tab, 300, 100)
  tab.pointer_up()
  expect saved_work(tab).strokes == [other]
  tab.click("Undo")
  expect saved_work(tab).strokes == [second, other] and tab.is_disabled("Undo")
}

test "a line that's being drawn is kept when the scissors are taken up by their key" {
  tab = open_page()
  begin_stroke(tab, [(-200, 100), (200, 100)])
  tab.press("s")
  tab.pointer_up()
  expect saved_work(tab).strokes == [stroke_through([(1720, 100), (2120, 100)])]
}

test "Undo in the middle of a line takes back that line alone, and Redo restores it" {
  tab = open_page()
  draw(tab, [(0, 300)])
  begin_stroke(tab, [(-200, 100), (200, 100)])
  tab.press("ctrl+z")
  tab.pointer_up()
  expect saved_work(tab).strokes == [stroke_through([(1920, 300)])]
  tab.click("Redo")
  expect saved_work(tab).strokes[1..] == [stroke_through([(1720, 100), (2120, 100)])]
}

// Whether the line is in the work after `meddle`, or else is one press of Undo or Redo away.
fn survives(tab: BrowserTab, meddle: fn()) -> Bool {
  tab.reload()
  load(tab, Work {})
  begin_stroke(tab, [(-200, 100), (200, 100)])
  meddle()
  tab.pointer_up()
  for keys in ["ctrl+shift+z", "ctrl+z"] {
    if has_the_line(tab) { return true }
    tab.press(keys)
  }

  has_the_line(tab)
}

fn has_the_line(tab: BrowserTab) -> Bool {
  saved_work(tab).strokes.any(stroke => stroke.points[0].x == 1720 and stroke.points.size > 1)
}

test "no key but Escape loses a line that's being drawn" {
  set_time_limit(240s)
  tab = open_page()
  var losers = List<Text>()
  for command in commands.all {
    if command.keys.is_empty() { continue }
    if not survives(tab, () => tab.press(command.keys.replace("mod", "ctrl"))) {
      losers.push(command.keys)
    }
  }

  expect losers == ["escape"]
}

test "no control loses a line that's being drawn" {
  set_time_limit(240s)
  tab = open_page()
  var losers = List<Text>()
  for (control, key) in [
    ("Eraser", "enter"), ("Red", "enter"), ("Copies", "down"), ("2 half twists", "enter"),
    ("New paper", "enter"), ("Position along the paper", "right"), ("How it works", "enter"),
  ] {
    if not survives(tab, () => tab.press_in(control, key)) { losers.push(control) }
  }

  expect losers == []
}

test "a line can be tapped with the scissors while the paper is still rolling" {
  tab = open_page()
  draw(tab, [(-1200, 120), (1500, 120)])
  tab.click("Roll")
  tab.click("Scissors")
  point_on_strip(tab, 0, 120)
  tab.pointer_down()
  wait(120ms)
  tab.pointer_up()
  expect saved_work(tab).band.cuts == [3]
}

test "a line can be tapped near the edge of a phone, by a finger that slips a pixel" {
  tab = open_page(has_touch: true)
  tab.resize(390, 800)
  load(tab, Work { strokes: [stroke_through([(1000, 120), (2900, 120)])] })
  tab.click("Scissors")
  y = strip_pixel(tab, 0, 120).1
  tab.finger_down(css("#strip"), 372.0, y)
  tab.finger_move(css("#strip"), 373.0, y)
  wait(200ms)
  tab.finger_up()
  expect saved_work(tab).band.cuts == [3]
}

// Taps the upper of two lines that lie one on the other, and slips down by two pixels.
fn work_after_tap(tab: BrowserTab, ahead: Int) -> Work {
  line = stroke_through([(0, 120), (3840, 120)])
  load(tab, Work { strokes: [line, line] })
  (x, y) = strip_pixel(tab, ahead, 120)
  tab.point_at(css("#strip"), x, y)
  tab.pointer_down()
  tab.point_at(css("#strip"), x, y + 2.0)
  wait(200ms)
  tab.pointer_up()
  saved_work(tab)
}

test "with any tool, and anywhere on the strip, a tap that slips a little is still a tap" {
  set_time_limit(120s)
  tab = open_page()
  var wrong = List<Text>()
  for (tool_name, strokes, cuts) in [("Pen", 3, 0), ("Eraser", 1, 0), ("Scissors", 2, 1)] {
    for ahead in [-1640, 0, 1640] {
      tab.reload()
      tab.click(tool_name)
      work = work_after_tap(tab, ahead)
      is_right = work.strokes.size == strokes
        and work.band.cuts.size == cuts
        and tab.value("Position along the paper") == "1920"
      if not is_right { wrong.push("{tool_name} at {ahead}") }
    }
  }

  expect wrong == []
}

test "scissors that are held still on rolling paper cut there, even if they came down on a dot" {
  tab = open_page()
  draw(tab, [(0, 120)])
  tab.click("Scissors")
  begin_stroke(tab, [(0, 120)])
  tab.press("r")
  wait(1s)
  tab.pointer_up()
  expect saved_work(tab).band.cuts == [3]
}
