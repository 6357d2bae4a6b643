import test_tabs { BrowserTab, becomes_true, css }
import ../rules/work { Work }
import ../testing/flat_strip { begin_stroke, draw, point_on_strip, strip_color }
import ../testing/palette { cream }
import ../testing/tabs { load, open_page, saved_work }

with test_tabs

test "Escape drops the stroke that's being drawn" {
  tab = open_page()
  begin_stroke(tab, [(-200, 100), (200, 100)])
  tab.press("escape")
  tab.pointer_up()
  expect strip_color(tab, 0, 100) == cream and tab.is_disabled("Undo")
}

test "the arrow keys slide the strip, but leave a slider that has the focus to itself" {
  tab = open_page()
  tab.press("right")
  expect tab.value("Position along the paper") == "2160"
  tab.press_in("Position along the paper", "left")
  expect tab.value("Position along the paper") == "2120"
}

test "the arrow keys scroll a loop's sides, when they're too long for the window" {
  tab = open_page()
  tab.click("Look closer")
  tab.press("tab")
  expect tab.is_focused(css(".sides"))
  side = css(".sides figure:first-child canvas")
  left = tab.bounding_box(side).x
  tab.press("right")
  expect becomes_true(5s, () => tab.bounding_box(side).x < left)
}

test "nothing that the arrow keys can work loses them to the flat strip" {
  tab = open_page()
  tab.click("Scissors")
  tab.click("Cut down the middle")
  tab.click("Pen")
  tab.click("Look closer")
  var robbed = List<Text>()
  for target in ["Pull apart", "Copies", css("#model"), css(".sides")] {
    for key in ["left", "right"] {
      before = tab.value("Position along the paper")
      tab.press_in(target, key)
      if tab.value("Position along the paper") != before { robbed.push("{key} in {target}") }
    }
  }

  expect robbed == []
}

fn hold(tab: BrowserTab, key: Str, repeats: Int) {
  tab.key_down(key)
  for _ in 0..repeats { tab.key_repeat(key) }
  tab.key_up(key)
}

test "holding T turns the paper over once, and holding R starts it rolling" {
  tab = open_page()
  expect tab.is_visible("Front")
  hold(tab, "t", 3)
  expect tab.value("Position along the paper") == "5760" and tab.is_visible("Back")
  hold(tab, "r", 3)
  expect tab.attribute("Roll", "aria-pressed") == "true"
}

// Draws a line while the key is down, and says what has become of the page.
fn after_holding(tab: BrowserTab, key: Str, repeats: Int) -> (Work, Text, Text?) {
  tab.reload()
  load(tab, Work {})
  tab.key_down(key)
  begin_stroke(tab, [(-200, 120), (0, 120)])
  for _ in 0..repeats { tab.key_repeat(key) }
  point_on_strip(tab, 200, 120)
  tab.pointer_up()
  tab.key_up(key)
  (
    saved_work(tab),
    tab.attribute(css("#strip"), "aria-label") else "",
    tab.attribute("Roll", "aria-pressed"),
  )
}

test "a key's repeats change nothing, unless it's an arrow, Undo or Redo" {
  set_time_limit(240s)
  tab = open_page()
  var repeaters = List<Text>()
  for command in all {
    if command.keys.is_empty() or command.id is :undo | :redo { continue }
    if after_holding(tab, command.keys, 1) != after_holding(tab, command.keys, 0) {
      repeaters.push(command.keys)
    }
  }

  expect repeaters == ["left", "right"]
}

test "a held arrow, Undo or Redo acts again at each repeat" {
  tab = open_page()
  for down in [100, 200, 300, 400] { draw(tab, [(0, down)]) }
  hold(tab, "right", 3)
  expect tab.value("Position along the paper") == "2880"
  tab.key_down("ctrl")
  hold(tab, "z", 3)
  expect saved_work(tab).strokes.size == 0
  tab.key_down("shift")
  hold(tab, "z", 2)
  expect saved_work(tab).strokes.size == 3
}
