import test_tabs { BrowserTab, css }
import ../rules/examples { Example }
import ../testing/examples_menu { choose, last_drawing }
import ../testing/flat_strip { add_dot, draw_line, strip_color }
import ../testing/palette { green }
import ../testing/sharing { link_to }
import ../testing/strokes { line_in }
import ../testing/tabs { colors, open_page, saved_work }

with test_tabs

const damaged = "This link is damaged. Ask for it again."

test "a link opens once, and opening it again in that tab is one step for Undo" {
  tab = open_page(address: link_to([line_in(:green)]))
  expect strip_color(tab, 0, 120) == green and tab.address() == "/"
  add_dot(tab)
  tab.reload()
  expect colors(tab) == [:green, :navy]
  tab.visit(link_to([line_in(:green)]))
  expect colors(tab) == [:green]
  tab.click("Undo")
  expect colors(tab) == [:green, :navy] and tab.is_disabled("Undo")
}

test "neither Back nor Forward opens a link again" {
  tab = open_page()
  tab.visit(link_to([line_in(:green)]))
  add_dot(tab)
  tab.back()
  tab.forward()
  expect colors(tab) == [:green, :navy]
}

test "a link that's cut short or altered changes nothing, and the page says so" {
  set_time_limit(120s)
  tab = open_page()
  draw_line(tab, :red)
  tab.click("New paper")
  draw_line(tab, :green)
  before = saved_work(tab)
  sea = link_to(Example.sea.work().strokes).bytes.list()
  middle = sea.size / 2
  other = if sea[middle] == 'A' { "B" } else { "A" }
  for broken in [
    sea[..sea.size - 1].list(),
    sea[..middle].list(),
    concat([sea[..middle], other, sea[middle + 1..]]),
    concat([sea[..middle], "%", sea[middle..]]),
    sea[..5].list(),
    concat(["/#x", sea[3..]]),
  ] {
    expect not tab.is_visible(damaged)
    tab.visit(broken.utf8_lossy())
    expect tab.is_visible(damaged) and strip_color(tab, 0, 120) == green
    expect saved_work(tab) == before
    tab.click("OK")
  }

  choose(tab, last_drawing)
  expect colors(tab) == [:red]
}

test "a damaged link is reported in a new browser, until a good one is opened" {
  good = link_to([line_in(:green)])
  tab = open_page(is_blank: false, address: good.first_bytes(20))
  expect tab.is_visible(damaged) and tab.stored_keys(:local).is_empty()
  tab.visit(good.first_bytes(21))
  expect tab.count(css(".toast")) == 1
  tab.visit(good)
  expect not tab.is_visible(damaged)
}

test "the page's own link to the loops isn't taken for a damaged one" {
  tab = open_page()
  for target in ["Scissors", "Cut at a third", "See where your picture ends up ↓"] {
    tab.click(target)
  }

  tab.reload()
  expect tab.address() == "/#loops" and not tab.is_visible(damaged)
}
