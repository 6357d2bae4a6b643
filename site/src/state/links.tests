import test_tabs { BrowserTab, css }
import ../rules/band { Band }
import ../rules/examples { Example }
import ../rules/ink { Color, Pen, Stroke }
import ../rules/link { Parcel }
import ../rules/packing { Drawing }
import ../testing/examples_menu { choose, is_offered, last_drawing, link_changes }
import ../testing/flat_strip { begin_stroke, draw, draw_line, strip_color }
import ../testing/palette { green }
import ../testing/sharing { answer }
import ../testing/strokes { stroke_through }
import ../testing/tabs { colors, headline, open_page, saved_work }

with test_tabs

const damaged = "This link is damaged. Ask for it again."

fn link_to(strokes: List<Stroke>) -> Text {
  "/#{link.write(Parcel { kind: :drawing, drawing: Drawing { band: Band {}, strokes } })}"
}

fn puzzle_with(strokes: List<Stroke>) -> Text {
  band = Band { half_twists: 1, cuts: [4] }
  "/#{link.write(Parcel { kind: :puzzle, drawing: Drawing { band, strokes } })}"
}

fn line(color: Color, down: Int = 120) -> Stroke {
  stroke_through([(1520, down), (2320, down)], pen: Pen { color })
}

fn add_dot(tab: BrowserTab) {
  tab.click("Navy")
  draw(tab, [(0, 300)])
}

test "a dot on a puzzle that had no ink is kept apart from my drawing" {
  set_time_limit(120s)
  tab = open_page()
  draw_line(tab, :red)
  tab.visit(puzzle_with([]))
  add_dot(tab)
  answer(tab, 2, 1)
  tab.visit(puzzle_with([line(:green)]))
  tab.reload()
  choose(tab, last_drawing)
  expect colors(tab) == [:red]
  choose(tab, link_changes)
  expect colors(tab) == [:navy] and headline(tab) == "2 linked loops"
  expect not tab.is_visible(css(".puzzle"))
  choose(tab, last_drawing)
  expect colors(tab) == [:red]
}

test "opening my changes to a link keeps my drawing, and Undo brings back the one before" {
  set_time_limit(120s)
  tab = open_page()
  draw_line(tab, :red)
  tab.visit(link_to([line(:green)]))
  tab.visit(puzzle_with([line(:blue)]))
  expect not is_offered(tab, link_changes)
  add_dot(tab)
  tab.click("New paper")
  draw_line(tab, :orange)
  choose(tab, link_changes)
  expect colors(tab) == [:blue, :navy] and tab.is_visible("Cut and see")
  choose(tab, last_drawing)
  expect colors(tab) == [:orange]
  for _ in 0..2 { tab.click("Undo") }
  expect colors(tab) == [:orange]
  choose(tab, last_drawing)
  expect colors(tab) == [:red]
}

test "only my latest changes to a link are kept, and erasing a stroke is one" {
  set_time_limit(120s)
  tab = open_page()
  draw_line(tab, :red)
  tab.visit(link_to([line(:green)]))
  add_dot(tab)
  tab.visit(link_to([line(:blue), line(:purple, down: 400)]))
  tab.click("Eraser")
  draw(tab, [(0, 400)])
  choose(tab, Example.sea.label)
  choose(tab, last_drawing)
  expect colors(tab) == [:red]
  choose(tab, link_changes)
  expect colors(tab) == [:blue]
}

test "friends' links don't push out my drawing, even if I add to one" {
  adds_dot = each(false, true)
  tab = open_page()
  draw_line(tab, :red)
  tab.visit(link_to([line(:green)]))
  tab.reload()
  expect colors(tab) == [:green]
  tab.visit(link_to([line(:blue)]))
  if adds_dot { add_dot(tab) }
  tab.click("New paper")
  choose(tab, last_drawing)
  expect colors(tab) == [:red] and is_offered(tab, link_changes) == adds_dot
}

test "erasing a link's stroke makes it my own, but twisting, cutting or a dot that's gone doesn't" {
  set_time_limit(120s)
  change = each("erase", "cut", "dot")
  tab = open_page()
  draw_line(tab, :red)
  tab.visit(link_to([line(:green), line(:blue, down: 400)]))
  if change == "cut" {
    for button in ["2 half twists", "Scissors", "Cut at a third"] { tab.click(button) }
  } else {
    if change == "dot" { add_dot(tab) }
    tab.click("Eraser")
    draw(tab, [(0, if change == "dot" { 300 } else { 120 })])
  }

  tab.click("New paper")
  choose(tab, last_drawing)
  expect colors(tab) == [:red] and is_offered(tab, link_changes) == (change == "erase")
  if change == "erase" {
    choose(tab, link_changes)
    expect colors(tab) == [:blue]
  }
}

test "a link opens once, and opening it again in that tab is one step for Undo" {
  tab = open_page(address: link_to([line(:green)]))
  expect strip_color(tab, 0, 120) == green and tab.address() == "/"
  add_dot(tab)
  tab.reload()
  expect colors(tab) == [:green, :navy]
  tab.visit(link_to([line(:green)]))
  expect colors(tab) == [:green]
  tab.click("Undo")
  expect colors(tab) == [:green, :navy] and tab.is_disabled("Undo")
}

test "neither Back nor Forward opens a link again" {
  tab = open_page()
  tab.visit(link_to([line(:green)]))
  add_dot(tab)
  tab.back()
  tab.forward()
  expect colors(tab) == [:green, :navy]
}

test "a link that's opened in a new tab shows in the old one, and keeps my drawing" {
  tab = open_page()
  draw_line(tab, :red)
  _ = open_page(address: link_to([line(:green)]))
  expect strip_color(tab, 0, 120) == green
  choose(tab, last_drawing)
  expect colors(tab) == [:red]
}

test "a line that's still being drawn is kept, and isn't added to the link's drawing" {
  tab = open_page()
  begin_stroke(tab, [(-200, 100), (200, 100)])
  tab.visit(link_to([line(:green)]))
  tab.pointer_up()
  expect colors(tab) == [:green]
  choose(tab, last_drawing)
  expect colors(tab) == [:navy]
}

test "a link that's cut short or altered changes nothing, and the page says so" {
  set_time_limit(120s)
  tab = open_page()
  draw_line(tab, :red)
  tab.click("New paper")
  draw_line(tab, :green)
  before = saved_work(tab)
  sea = link_to(Example.sea.work().strokes).bytes.list()
  middle = sea.size / 2
  other = if sea[middle] == 'A' { "B" } else { "A" }
  for broken in [
    sea[..sea.size - 1].list(),
    sea[..middle].list(),
    concat([sea[..middle], other, sea[middle + 1..]]),
    concat([sea[..middle], "%", sea[middle..]]),
    sea[..5].list(),
    concat(["/#x", sea[3..]]),
  ] {
    expect not tab.is_visible(damaged)
    tab.visit(broken.utf8_lossy())
    expect tab.is_visible(damaged) and strip_color(tab, 0, 120) == green
    expect saved_work(tab) == before
    tab.click("OK")
  }

  choose(tab, last_drawing)
  expect colors(tab) == [:red]
}

test "a damaged link is reported in a new browser, until a good one is opened" {
  good = link_to([line(:green)])
  tab = open_page(is_blank: false, address: good.first_bytes(20))
  expect tab.is_visible(damaged) and tab.stored_keys(:local).is_empty()
  tab.visit(good.first_bytes(21))
  expect tab.count(css(".toast")) == 1
  tab.visit(good)
  expect not tab.is_visible(damaged)
}

test "the page's own link to the loops isn't taken for a damaged one" {
  tab = open_page()
  for target in ["Scissors", "Cut at a third", "See where your picture ends up ↓"] {
    tab.click(target)
  }

  tab.reload()
  expect tab.address() == "/#loops" and not tab.is_visible(damaged)
}
