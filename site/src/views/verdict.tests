import test_tabs { BrowserTab, css }
import ../testing/tabs { open_page }

with test_tabs

fn verdict(tab: BrowserTab) -> List<Text> { tab.texts(css(".headline, .chips li")) }

test "an uncut band has one side just when its half twists are odd" {
  tab = open_page()
  for (choice, sides) in [
    ("0 half twists", "2 sides"), ("1 half twist", "1 side"), ("6 half twists", "2 sides"),
    ("7 half twists", "1 side"),
  ] {
    tab.click(choice)
    expect verdict(tab) == ["1 loop with {sides}"]
  }
}

test "the loops and their sides are counted after each cut, and again if the twist changes" {
  tab = open_page()
  tab.click("Scissors")
  tab.click("Cut at a third")
  expect verdict(tab) == ["2 linked loops", "Pink: 2 sides", "Blue: 1 side"]
  tab.click("Cut down the middle")
  expect verdict(tab) == ["2 linked loops", "Pink: 2 sides", "Blue: 2 sides"]
  tab.click("0 half twists")
  expect verdict(tab) == ["3 separate loops", "Pink: 2 sides", "Blue: 2 sides", "Yellow: 2 sides"]
}

test "a Möbius band that's cut down the middle stays in one piece" {
  tab = open_page()
  tab.click("Scissors")
  tab.click("Cut down the middle")
  expect verdict(tab) == ["1 loop with 2 sides", "Pink: 2 sides"]
  expect tab.has_text(css(".verdict"), "It didn't fall in two!")
}
