// What becomes of the work when the twists are changed.
import random
import test_tabs { BrowserTab }
import ../rules/band { Band }
import ../rules/work { Work }
import ../testing/flat_strip { begin_stroke, draw, point_on_strip, scroll_to, strip_color }
import ../testing/palette { navy }
import ../testing/tabs { load, open_page, saved_work }

with test_tabs

test "a picture stays on one face when it's twisted, though the strip was scrolled between strokes" {
  tab = open_page()
  tab.click("0 half twists")
  scroll_to(tab, 3600)
  draw(tab, [(600, 100), (800, 100)])
  scroll_to(tab, 200)
  draw(tab, [(160, 200), (360, 200)])
  tab.click("1 half twist")
  expect [100, 200].map(down => strip_color(tab, 260, down)) == [navy, navy]
}

test "a line that's long enough to be kept as two strokes is still joined up when it's twisted" {
  set_time_limit(120s)
  tab = open_page()
  tab.click("0 half twists")
  begin_stroke(tab, [(0, 100)])
  for _ in 0..42 { tab.press("right") }
  point_on_strip(tab, 0, 400)
  tab.pointer_up()
  expect saved_work(tab).strokes.size == 2

  // The hook at its end is 480 past the third time that it crossed the tape.
  tab.click("1 half twist")
  scroll_to(tab, 3840 + 480)
  expect strip_color(tab, 0, 300) == navy
}

// The line that's slit when the band is untwisted, counted down the front.
fn untwisted_cut(tab: BrowserTab) -> Int {
  tab.click("0 half twists")
  saved_work(tab).band.cuts[0]
}

test "a cut stays with the line that was tapped for it, on whichever side of the tape" {
  tapped = each(0, 500)
  tab = open_page()
  scroll_to(tab, 3600)
  draw(tab, [(-200, 120), (600, 120)])
  tab.click("Scissors")
  draw(tab, [(tapped, 120)])
  expect untwisted_cut(tab) == 3
}

test "a cut that's begun on the back, at the very end of the strip, stays on that line" {
  tab = open_page()
  scroll_to(tab, 2440)
  tab.click("Scissors")
  draw(tab, [(1500, 120), (1200, 120)])
  expect untwisted_cut(tab) == 9
}

// Draws a line from `start` along the surface, taps it with the scissors, and drags another cut.
// The strip is scrolled so that `start` is `ahead` of its middle.
fn work_made(tab: BrowserTab, half_twists: Int, start: Int, ahead: Int) -> Work {
  load(tab, Work { band: Band { half_twists } })
  scroll_to(tab, (start - ahead).floor_mod(if half_twists % 2 == 1 { 7680 } else { 3840 }))
  way = if ahead > 0 { -1 } else { 1 }
  tab.press("p")
  draw(tab, [(ahead, 120), (ahead + 600 * way, 120)])
  tab.press("s")
  draw(tab, [(ahead + 500 * way, 120)])
  draw(tab, [(ahead, 400), (ahead + 600 * way, 400)])
  saved_work(tab)
}

// Whatever is saved the same comes out the same on every band.
test "what's saved goes by where a gesture began on the paper, wherever the strip was scrolled" {
  set_time_limit(240s)
  tab = open_page()
  var chance = random.new(1)
  for half_twists in [0, 1, 2, 3] {
    for way in [-1, 1] {
      // The gesture begins near the tape, and the second time it's far out along the strip.
      start = 3840 + 40 * way * (1 + chance.below(12))
      near = work_made(tab, half_twists, start, 40 * way)
      far = work_made(tab, half_twists, start, 40 * way * (30 + chance.below(9)))
      expect near.band.cuts.size == 2 and near == far
    }
  }
}
