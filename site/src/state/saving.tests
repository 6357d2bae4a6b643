import json
import test_tabs { BrowserTab }
import ../rules/band { Band }
import ../rules/ink { Stroke }
import ../testing/flat_strip { begin_stroke, draw, strip_color }
import ../testing/palette { cream, navy }
import ../testing/strokes { stroke_through }
import ../testing/tabs { headline, load, open_page, saved_work, settle, strokes_saved }

with test_tabs

test "the work is still there after a reload, even in the middle of a cut" {
  tab = open_page(is_calm: false)
  draw(tab, [(-200, 100), (200, 100)])
  tab.click("Scissors")
  tab.click("Cut at a third")
  tab.reload()
  expect headline(tab) == "2 linked loops" and strip_color(tab, 0, 100) == navy
}

test "another tab's change shows here, and can't be undone from here" {
  tab = open_page()
  draw(tab, [(-200, 100), (200, 100)])
  other = open_page()
  other.click("4 half twists")
  expect strip_color(tab, 0, 100) == navy and headline(tab) == "1 loop with 2 sides"
  expect tab.is_disabled("Undo")
}

test "two tabs that draw and cut at the same time lose none of each other's work" {
  set_time_limit(120s)
  (tab, other) = (open_page(), open_page(is_calm: false))
  begin_stroke(tab, [(-200, 100), (200, 100)])
  draw(other, [(-200, 200), (200, 200)])
  other.click("Scissors")
  other.click("Cut at a third")
  tab.pointer_up()
  settle()
  other.click("Skip")
  for either in [tab, other] {
    expect headline(either) == "2 linked loops"
    expect strip_color(either, 0, 100) == navy and strip_color(either, 0, 200) == navy
  }
}

// A tab that's frozen, or that Back returns to, hasn't heard what was saved in the meantime. This
// leaves the tab with one dot, a cut, and something for both Undo and Redo.
fn miss_a_change(tab: BrowserTab, missed: Stroke) {
  load(tab, Work { band: Band { cuts: [4] } })
  draw(tab, [(0, 100)])
  tab.click("2 half twists")
  tab.click("Undo")
  seen = saved_work(tab)
  newer = Work { ..seen, strokes: [missed].list() + seen.strokes }
  tab.store(:local, "twisted-loop", json.encode(newer), is_heard: false)
}

test "a tab that missed another's stroke keeps it, whatever change it makes next" {
  set_time_limit(120s)
  tab = open_page()
  missed = stroke_through([(500, 300)])
  for button in ["3 half twists", "Cut down the middle", "Mend all cuts", "Undo", "Redo"] {
    miss_a_change(tab, missed)
    tab.click("Scissors")
    tab.click(button)
    expect saved_work(tab).strokes.has(missed) and strokes_saved(tab) == 2
    tab.click("Pen")
  }

  miss_a_change(tab, missed)
  draw(tab, [(0, 400)])
  expect saved_work(tab).strokes.has(missed) and strokes_saved(tab) == 3

  miss_a_change(tab, missed)
  tab.click("Eraser")
  draw(tab, [(0, 100)])
  expect saved_work(tab).strokes == [missed]
}

test "Undo brings back a stroke that the tab had missed when it took new paper" {
  tab = open_page()
  missed = stroke_through([(500, 300)])
  miss_a_change(tab, missed)
  tab.click("New paper")
  expect strokes_saved(tab) == 0
  tab.click("Undo")
  expect saved_work(tab).strokes.has(missed) and tab.is_disabled("Undo")
}

test "drawing goes on when the browser's storage is full" {
  tab = open_page()
  tab.set_storage_full(true)
  draw(tab, [(-200, 100), (200, 100)])
  draw(tab, [(-200, 300), (200, 300)])
  expect strip_color(tab, 0, 100) == navy and strip_color(tab, 0, 300) == navy
}

test "Undo and Redo work while the storage is full, and everything is saved once there's room" {
  tab = open_page()
  draw(tab, [(0, 100)])
  tab.set_storage_full(true)
  for down in [200, 300] { draw(tab, [(0, down)]) }
  tab.click("Undo")
  expect [100, 200, 300].map(down => strip_color(tab, 0, down)) == [navy, navy, cream]
  tab.click("Redo")
  tab.set_storage_full(false)
  draw(tab, [(0, 400)])
  expect saved_work(tab).strokes.map(stroke => stroke.points[0].y) == [100, 200, 300, 400]
}
