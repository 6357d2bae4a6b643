import test_tabs { BrowserTab, css }
import ../helpers { draw, navy, open_page, strip_color }

with test_tabs

fn ink_shares(tab: BrowserTab) -> List<Text> { tab.texts(css(".loop .facts li:nth-child(4)")) }

test "a first visit opens on the sea, and a cut at a third leaves ink on both loops" {
  tab = open_page(is_blank: false)
  expect tab.texts(css(".headline")) == ["1 loop with 1 side"]

  // This is the eye of the first fish past the middle of the strip.
  expect strip_color(tab, 612, 230) == navy
  tab.click("Scissors")
  tab.click("Cut at a third")
  expect ink_shares(tab).size == 2 and not ink_shares(tab).has("no ink")
}

test "an example replaces the work, and Undo brings the work back" {
  tab = open_page()
  draw(tab, [(-200, 220), (200, 220)])
  tab.click("Examples")
  tab.click("Hearts and stars, with a full twist")
  expect strip_color(tab, 0, 220) != navy
  tab.click("Cut down the middle")
  expect tab.texts(css(".headline")) == ["2 linked loops"]
  tab.click("Undo")
  tab.click("Undo")
  expect strip_color(tab, 0, 220) == navy
}
