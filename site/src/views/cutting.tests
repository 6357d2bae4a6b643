import test_tabs { BrowserTab, css, wait }
import ../helpers { cream, draw, open_page, strip_color }

with test_tabs

// The strip's canvas is clear along a slit.
const slit = "#000000"

fn hint(tab: BrowserTab) -> Text { tab.texts(css(".hint [role=status]")).join("") }

test "a wobbly stroke a third of the way down cuts a Möbius band along both thirds" {
  tab = open_page()
  tab.click("Scissors")
  draw(tab, [(-400, 150), (-100, 180), (100, 140), (400, 165)])
  expect hint(tab).starts_with("The cut met its own start after 2 laps.")
  tab.click("Pen")
  expect strip_color(tab, 1200, 160) == slit and strip_color(tab, 1200, 320) == slit

  // The outer thirds are the two sides of the pink loop, and the middle is the blue loop.
  expect [80, 240, 400].map(down => strip_color(tab, 0, down)) == ["#ffcdd2", "#c4e4ff", "#f7a3b0"]

  // The stroke itself leaves no ink.
  expect strip_color(tab, -100, 180) == "#c4e4ff"
}

test "a cut that's made from the back shows at the other edge of the front" {
  tab = open_page()
  tab.click("2 half twists")
  tab.click("Turn over")
  tab.click("Scissors")
  draw(tab, [(400, 120), (-400, 120)])
  expect hint(tab).starts_with("The cut met its own start after 1 lap.")
  expect strip_color(tab, 0, 120) == slit and strip_color(tab, 0, 360) != slit
  tab.click("Turn over")
  expect strip_color(tab, 0, 120) != slit and strip_color(tab, 0, 360) == slit
}

test "strokes that can't be cuts are explained, and cut nothing" {
  tab = open_page()
  tab.click("Scissors")
  draw(tab, [(0, 20), (10, 460)])
  expect tab.is_visible("These scissors only cut lengthwise. Drag from side to side.")
  draw(tab, [(0, 100)])
  expect tab.is_visible("Drag a little further along the strip to make a cut.")
  expect tab.is_disabled("Mend all cuts")
}

test "a line can't be cut twice, until it has been mended" {
  tab = open_page()
  tab.click("Scissors")
  tab.click("Cut at a third")
  draw(tab, [(-400, 320), (400, 320)])
  expect tab.is_visible("The paper is already cut along that line.")
  tab.click("Mend all cuts")
  expect strip_color(tab, 0, 100) == cream
  tab.click("Cut elsewhere")
  tab.click("1/6 of the way down")
  expect strip_color(tab, 0, 80) == slit and strip_color(tab, 0, 160) != slit
}

test "the paper holds together until the scissors have been round twice" {
  set_time_limit(120s)
  tab = open_page(is_calm: false)
  tab.click("Scissors")
  tab.click("Cut at a third")
  wait(2s)
  expect hint(tab) == "Cutting…"
  wait(2s)
  expect hint(tab).starts_with("One lap done") and strip_color(tab, 600, 40) == cream
  wait(2s)
  expect hint(tab).starts_with("The cut met") and strip_color(tab, 600, 40) == "#ffcdd2"
}

test "a cut that's interrupted is made all the same" {
  tab = open_page(is_calm: false)
  tab.click("Scissors")
  tab.click("Cut down the middle")
  wait(1s)
  tab.click("2 half twists")
  expect not tab.is_visible("Skip") and strip_color(tab, 0, 240) == slit
  tab.click("Cut at a third")
  tab.click("Skip")
  expect strip_color(tab, 0, 160) == slit
}
