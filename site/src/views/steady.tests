// The strip stays under the pointer, however the page changes around it.
import random
import test_tabs { BrowserTab, becomes_true, css, wait }
import ../rules/band { Band }
import ../rules/examples { Example }
import ../rules/paper
import ../rules/puzzle { Answer }
import ../rules/work { Work }
import ../testing/flat_strip { begin_stroke, strip_pixel }
import ../testing/sharing { address_of, answer, sent_link }
import ../testing/tabs { headline, load, open_page, saved_work, settle }

with test_tabs

// Drags level across the window, from `down` the paper as it lies at the press. The other helpers
// aim at the strip wherever it has gone.
fn drag_level(tab: BrowserTab, down: Int, by_touch: Bool = false) {
  (strip, page) = (tab.bounding_box(css("#strip")), tab.bounding_box(css("body")))
  for i, ahead in [-300, 0, 300] {
    (x, y) = strip_pixel(tab, ahead, down)
    (left, top) = (strip.x + x - page.x, strip.y + y - page.y)
    if by_touch and i == 0 { tab.finger_down(css("body"), left, top) }
    if by_touch and i > 0 { tab.finger_move(css("body"), left, top) }
    if not by_touch { tab.point_at(css("body"), left, top) }
    if not by_touch and i == 0 { tab.pointer_down() }
    expect not tab.is_visible("Skip")
  }

  if by_touch { tab.finger_up() } else { tab.pointer_up() }
  settle()
}

test "a level drag that ends a puzzle's scissors cuts or draws where it's made" {
  set_time_limit(240s)
  (width, height) = each((1280, 720), (1366, 768), (375, 740))
  tool = each("Scissors", "Pen")
  tab = open_page(has_touch: width < 400, is_calm: false)
  tab.resize(width, height)
  hearts = Example.hearts.work()
  load(tab, Work { ..hearts, cuts_to_come: [6] })
  answer(tab, 2, 0)
  tab.click(tool)
  wait(500ms)
  expect tab.is_visible("Skip")
  drag_level(tab, 320, by_touch: width < 400)
  work = saved_work(tab)
  if tool == "Scissors" {
    expect work.band.cuts == [6, 8]
  } else {
    expect work.strokes.size == hearts.strokes.size + 1
    line = work.strokes[hearts.strokes.size]
    expect line.points.all(point => point.y == line.points[0].y)
    expect 317 <= line.points[0].y <= 323
  }
}

test "a level drag that ends the scissors' run makes the twelfth loop" {
  set_time_limit(120s)
  tab = open_page(is_calm: false)
  tab.resize(1280, 720)
  load(tab, Work { band: Band { half_twists: 2, cuts: [1, 2, 3, 4, 5, 7, 9, 10, 11] } })
  for button in ["Scissors", "Cut down the middle"] { tab.click(button) }
  wait(500ms)
  expect tab.is_visible("Skip")
  drag_level(tab, 320)
  expect becomes_true(5s, () => headline(tab) == "12 linked loops")
}

fn strip_top(tab: BrowserTab) -> F64 { tab.bounding_box(css("#strip")).y }

// A press ends this run, and the marks that then appear would move the strip.
fn with_scissors_running(width: Int, height: Int) -> BrowserTab {
  sender = open_page(browser: "sender")
  load(sender, Work { band: Band { half_twists: 2, cuts: [6] } })
  address = address_of(sent_link(sender, :puzzle))
  sender.close()
  tab = open_page(has_touch: width < 400, is_calm: false, address: address)
  tab.resize(width, height)
  answer(tab, 2, 0)
  wait(500ms)
  expect tab.is_visible("Skip")
  tab
}

test "Escape drops the ink, but the strip stays still until the lift" {
  set_time_limit(120s)
  tab = with_scissors_running(1280, 720)
  top = strip_top(tab)
  always(
    () => strip_top(tab).is_near(top, 0.1),
    () => {
      begin_stroke(tab, [(0, 100)])
      tab.press("escape")
      settle()
    },
  )

  tab.pointer_up()
  settle()
  expect not strip_top(tab).is_near(top, 10.0) and saved_work(tab).strokes == []
}

test "a second finger leaves no ink, but the strip stays still until it's lifted too" {
  set_time_limit(120s)
  tab = with_scissors_running(375, 740)
  top = strip_top(tab)
  always(
    () => strip_top(tab).is_near(top, 0.1),
    () => {
      for (finger, down) in [(1, 100), (2, 400)] {
        (x, y) = strip_pixel(tab, 0, down)
        tab.finger_down(css("#strip"), x, y, finger: finger)
      }

      tab.finger_up(finger: 1)
      settle()
    },
  )

  tab.finger_up(finger: 2)
  settle()
  strokes = saved_work(tab).strokes
  expect not strip_top(tab).is_near(top, 10.0) and strokes.size == 1
  expect strokes[0].points.size == 1 and 97 <= strokes[0].points[0].y <= 103
}

test "leaving the window counts as a lift, for both the ink and the strip" {
  set_time_limit(120s)
  tab = with_scissors_running(1280, 720)
  top = strip_top(tab)
  begin_stroke(tab, [(0, 100)])
  tab.hide()
  tab.show()
  settle()
  expect not strip_top(tab).is_near(top, 10.0) and saved_work(tab).strokes.size == 1
}

// Blank paper, cut paper, or a puzzle that's waiting or marked, each of which has its own words.
fn any_work(edit chance: random.Rng) -> Work {
  cuts = List.filled_by(1 + chance.below(11), i => paper.Line(i + 1))
  band = Band { half_twists: chance.below(8) }
  match chance.below(4) {
    0 => Work { band }
    1 => Work { band: Band { ..band, cuts } }
    2 => Work { band, cuts_to_come: cuts }
    else => Work { band: Band { ..band, cuts }, guess: Answer { loops: 12, one_sided: 12 } }
  }
}

test "whatever changes between the press and the lift, the strip stays where it was" {
  set_time_limit(240s)
  (width, height) = each((1280, 720), (900, 900), (375, 740))
  scrolled = each(0.0, 250.0)
  var chance = random.new(width + scrolled.to_int_clamped())
  (tab, unpressed) = (open_page(), open_page(browser: "unpressed"))
  for either in [tab, unpressed] { either.resize(width, height) }
  tab.scroll_by(css("#strip"), 0.0, scrolled)
  for key in ["e", "s", "p"] {
    begin_stroke(tab, [(0, 100)])
    top = strip_top(tab)
    always(
      () => strip_top(tab).is_near(top, 0.1),
      () => {
        load(tab, any_work(edit chance))
        tab.press(key)
        load(tab, any_work(edit chance))
      },
    )

    // Afterwards, the page is laid out as if nothing had been pressed.
    tab.pointer_up()
    load(unpressed, saved_work(tab))
    for either in [tab, unpressed] { either.press("p") }
    settle()
    expect layout(tab) == layout(unpressed)
  }
}

// How far down the page the strip is, and how long the page is.
fn layout(tab: BrowserTab) -> (F64, F64) {
  page = tab.bounding_box(css("body"))
  (strip_top(tab) - page.y, page.height)
}

test "the strip stays where it was if the page gets shorter below it" {
  tab = open_page()
  load(tab, Work { band: Band { half_twists: 0, cuts: [3, 6, 9] } })
  tab.scroll_by(css("#strip"), 0.0, 500.0)
  begin_stroke(tab, [(0, 100)])
  top = strip_top(tab)
  load(tab, Work {})
  expect strip_top(tab) == top and top < 100.0
}

test "the wheel still scrolls the page while the strip is pressed" {
  tab = open_page()
  begin_stroke(tab, [(0, 100)])
  top = strip_top(tab)
  tab.scroll_by(css("#strip"), 0.0, 50.0)
  load(tab, Work { band: Band { cuts: [4] } })
  expect strip_top(tab) == top - 50.0
}
