import test_tabs { BrowserTab, becomes_true, css }
import ../helpers { open_page }

with test_tabs

test "the arrow keys scroll a loop's sides, when they're too long for the window" {
  tab = open_page()
  tab.click("Look closer")
  tab.press("tab")
  expect tab.is_focused(css(".sides"))
  side = css(".sides figure:first-child canvas")
  left = tab.bounding_box(side).x
  tab.press("right")
  expect becomes_true(5s, () => tab.bounding_box(side).x < left)
}

test "nothing that the arrow keys can work loses them to the flat strip" {
  tab = open_page()
  tab.click("Scissors")
  tab.click("Cut down the middle")
  tab.click("Pen")
  tab.click("Look closer")
  var robbed = List<Text>()
  for target in ["Pull apart", "Copies", css("#model"), css(".sides")] {
    for key in ["left", "right"] {
      before = tab.value("Position along the paper")
      tab.press_in(target, key)
      if tab.value("Position along the paper") != before { robbed.push("{key} in {target}") }
    }
  }

  expect robbed == []
}

fn hold(tab: BrowserTab, key: Str, repeats: Int) {
  tab.key_down(key)
  for _ in 0..repeats { tab.key_repeat(key) }
  tab.key_up(key)
}

test "holding T turns the paper over once, and holding R starts it rolling" {
  tab = open_page()
  hold(tab, "t", 3)
  expect tab.value("Position along the paper") == "5760"
  hold(tab, "r", 3)
  expect tab.attribute("Roll", "aria-pressed") == "true"
}
