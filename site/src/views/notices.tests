import test_tabs { BrowserTab, css }
import ../rules/band { Band }
import ../rules/examples { Example }
import ../rules/work { Work }
import ../testing/examples_menu { choose }
import ../testing/tabs { load, open_page, settle }

with test_tabs

fn expect_clear(tab: BrowserTab, width: Int, height: Int) {
  settle()
  buttons = tab.bounding_boxes(css("button:not(.toast *), select, input"))
  for notice in tab.bounding_boxes(css(".toast")) {
    expect notice.x >= 0.0 and notice.x + notice.width <= F64(width)
    expect notice.y >= 0.0 and notice.y + notice.height <= F64(height)
    expect buttons.filter(button => button.overlaps(notice)) == []
  }
}

test "the vine's notice is wholly on the screen, and covers no button, nor the strip" {
  (width, height) = each((1366, 768), (375, 740), (861, 700), (320, 568))
  tab = open_page()
  tab.resize(width, height)
  choose(tab, Example.vine.label)
  expect tab.is_visible(Example.vine.suggestion)
  expect_clear(tab, width, height)
  expect not tab.bounding_box(css(".toast")).overlaps(tab.bounding_box(css("#strip")))
}

test "three notices at once cover no button" {
  set_time_limit(120s)
  (width, height) = each((1366, 768), (375, 740))
  tab = open_page()
  tab.resize(width, height)
  for example in Example.all { choose(tab, example.label) }
  expect tab.count(css(".toast")) == 3
  expect_clear(tab, width, height)
}

test "a notice keeps clear of a puzzle's questions, and of each button that's scrolled past" {
  set_time_limit(120s)
  (width, height) = each((1366, 768), (375, 740))
  work =
    each(Work { cuts_to_come: [4] }, Work { band: Band { half_twists: 2, cuts: [2, 4, 6, 8] } })
  tab = open_page(address: "/#damaged")
  tab.resize(width, height)
  load(tab, work)
  for _ in 0..25 {
    expect_clear(tab, width, height)
    tab.scroll_by(css(".toast"), 0.0, 50.0)
  }

  expect tab.bounding_box(css("h1")).y < -200.0
}

test "a notice keeps clear of the buttons in a dialog, and can still be dismissed" {
  tab = open_page(address: "/#damaged")
  tab.resize(375, 740)
  load(tab, Work { band: Band { cuts: [4] } })
  tab.click("Send")
  expect_clear(tab, 375, 740)
  tab.click("OK")
  expect tab.count(css(".toast")) == 0
}
