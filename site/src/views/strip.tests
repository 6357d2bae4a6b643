import test_tabs { css, wait }
import ../testing/flat_strip { begin_stroke, draw, scroll_to, strip_color, strip_pixel }
import ../testing/palette { cream, navy, red }
import ../testing/tabs { colors, open_page, settle }

with test_tabs

test "ink appears under the pen as it moves, and stays when it's lifted" {
  tab = open_page()
  expect strip_color(tab, 0, 100) == cream
  begin_stroke(tab, [(-200, 100), (200, 100)])
  expect strip_color(tab, 0, 100) == navy
  tab.pointer_up()
  expect strip_color(tab, 0, 100) == navy
  expect strip_color(tab, 0, 130) == cream and strip_color(tab, 240, 100) == cream
}

test "a tap leaves a dot" {
  tab = open_page()
  draw(tab, [(300, 300)])
  expect strip_color(tab, 300, 300) == navy
}

test "the pen draws in the color and the width that were chosen" {
  tab = open_page()
  tab.click("Red")
  tab.click("Broad")
  draw(tab, [(-200, 100), (200, 100)])
  expect strip_color(tab, 0, 112) == red and strip_color(tab, 0, 126) == cream
}

test "choosing an ink takes up the pen" {
  tab = open_page()
  for button in ["Eraser", "Red"] { tab.click(button) }
  expect tab.attribute("Pen", "aria-pressed") == "true"
  draw(tab, [(-200, 100), (200, 100)])
  expect colors(tab) == [:red]
}

test "a stroke across the tape carries on along the back, until the twist is taken out" {
  tab = open_page()
  scroll_to(tab, 3600)
  draw(tab, [(0, 100), (600, 100)])
  scroll_to(tab, 3840 + 200)
  expect strip_color(tab, 0, 100) == navy
  scroll_to(tab, 200)
  expect strip_color(tab, 0, 100) == cream
  tab.click("0 half twists")
  expect strip_color(tab, 0, 100) == navy
}

test "ink shows faintly through the paper, upside down" {
  tab = open_page()
  draw(tab, [(-200, 100), (200, 100)])
  tab.click("Turn over")
  expect strip_color(tab, 0, 100) == cream
  expect strip_color(tab, 0, 380).starts_with("#e")
}

test "copies cover both faces of a Möbius band, and every other one can be flipped" {
  tab = open_page()
  tab.type("Copies", "4 a lap")
  tab.click("Flip every other")
  draw(tab, [(0, 100)])
  for _ in 0..2 {
    expect strip_color(tab, 0, 100) == navy and strip_color(tab, 480, 100) == cream
    expect strip_color(tab, 960, 380) == navy and strip_color(tab, -960, 380) == navy
    expect strip_color(tab, 960, 100) != navy
    tab.click("Turn over")
  }
}

test "a pen held still on rolling paper draws right round a Möbius band" {
  set_time_limit(120s)
  tab = open_page()
  tab.resize(700, 500)  // Small canvases make the many frames quicker.
  tab.click("Roll")
  begin_stroke(tab, [(0, 100)])

  // This is long enough that the pen has to go on in a second stroke.
  wait(24s)
  tab.pointer_up()
  tab.click("Roll")
  for position in [400, 2000, 3600, 4240, 5840, 7440] {
    scroll_to(tab, position)
    expect strip_color(tab, 0, 100) == navy
  }
}

test "the Slide tool moves the paper and leaves no ink" {
  tab = open_page()
  draw(tab, [(0, 100)])
  tab.click("Slide")
  draw(tab, [(0, 300), (-400, 300)])
  expect strip_color(tab, -400, 100) == navy and strip_color(tab, -400, 300) == cream
}

test "a pen at the end of the strip pulls more paper in" {
  tab = open_page()
  begin_stroke(tab, [(1200, 100), (1650, 100)])
  wait(1s)
  tab.pointer_up()
  expect (tab.value("Position along the paper").to_int() else 0) > 2400
  expect strip_color(tab, 1500, 100) == navy
}

test "a second finger doesn't disturb a stroke, and a canceled touch leaves nothing" {
  tab = open_page(has_touch: true)
  (x, y) = strip_pixel(tab, 0, 100)
  tab.finger_down(css("#strip"), x - 50.0, y)
  tab.finger_down(css("#strip"), x, y + 80.0, finger: 2)
  tab.finger_move(css("#strip"), x + 20.0, y + 80.0, finger: 2)
  tab.finger_up(finger: 2)
  tab.finger_move(css("#strip"), x + 50.0, y)
  expect strip_color(tab, 0, 100) == navy
  tab.cancel_touch()
  expect strip_color(tab, 0, 100) == cream
}

test "the map shows the front and then the back, both in view and out of it" {
  tab = open_page()
  tab.click("Broad")
  for down in [220, 240, 260] { draw(tab, [(-300, down), (300, down)]) }
  map = css("#overview")
  box = tab.bounding_box(map)
  for _ in 0..2 {
    front = tab.color_at(map, 0.25 * box.width, box.height / 2.0)
    back = tab.color_at(map, 0.75 * box.width, box.height / 2.0)
    expect front.r < 64 and back.r > 192
    tab.click("Turn over")
    settle()
  }
}

test "a stroke is kept if the person leaves the window in the middle of it" {
  tab = open_page()
  begin_stroke(tab, [(-200, 100), (200, 100)])
  expect tab.is_disabled("Undo")
  tab.hide()
  tab.show()
  expect tab.is_enabled("Undo") and strip_color(tab, 0, 100) == navy
}
