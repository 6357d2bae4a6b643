import test_tabs
import ./helpers { begin_stroke, cream, draw, navy, open_page, strip_color }

with test_tabs

test "ink appears under the pen as it moves, and stays when it's lifted" {
  tab = open_page()
  expect strip_color(tab, 0, 100) == cream
  begin_stroke(tab, [(-200, 100), (200, 100)])
  expect strip_color(tab, 0, 100) == navy
  tab.pointer_up()
  expect strip_color(tab, 0, 100) == navy
  expect strip_color(tab, 0, 130) == cream and strip_color(tab, 240, 100) == cream
}

test "a tap leaves a dot" {
  tab = open_page()
  draw(tab, [(300, 300)])
  expect strip_color(tab, 300, 300) == navy
}
