// What becomes of a drawing that New paper, an example or a link replaces.
import json
import random
import test_tabs { BrowserTab, css }
import ../rules/band { Band }
import ../rules/drawing { Drawing }
import ../rules/examples { Example }
import ../rules/ink { Color, Pen }
import ../rules/link { Kind, Parcel }
import ../testing/examples_menu { choose, is_offered, last_drawing, link_changes }
import ../testing/flat_strip { add_dot, begin_stroke, draw, draw_line, strip_color }
import ../testing/palette { cream, green, red }
import ../testing/sharing { answer, link_to, puzzle_with }
import ../testing/strokes { line_in, stroke_through }
import ../testing/tabs { colors, headline, load, open_page, saved_work }

with test_tabs

test "my drawing, its twists and its cuts outlast new paper, the examples and a reload" {
  set_time_limit(120s)
  tab = open_page()
  expect not is_offered(tab, last_drawing)
  tab.click("3 half twists")
  draw_line(tab, :red)
  tab.click("Scissors")
  tab.click("Cut down the middle")
  tab.click("New paper")
  choose(tab, Example.sea.label)
  tab.click("Cut at a third")
  choose(tab, Example.vine.label)
  tab.click("New paper")
  tab.reload()
  expect is_offered(tab, last_drawing)
  choose(tab, last_drawing)
  expect strip_color(tab, 0, 120) == red and colors(tab) == [:red]
  expect saved_work(tab).band == Band { half_twists: 3, cuts: [6] }
  expect headline(tab) == "1 loop with 2 sides"
  tab.click("Undo")
  expect strip_color(tab, 0, 120) == cream and colors(tab) == []
}

test "my last drawing swaps with one of my own, and an example that I've added to is my own" {
  set_time_limit(120s)
  tab = open_page()
  draw_line(tab, :red)
  tab.click("New paper")
  draw_line(tab, :green)
  choose(tab, last_drawing)
  expect colors(tab) == [:red]
  tab.reload()
  choose(tab, last_drawing)
  expect colors(tab) == [:green]
  choose(tab, Example.sea.label)
  tab.click("Pen")
  draw(tab, [(0, 310)])
  with_dot = saved_work(tab)
  expect with_dot.strokes.size == Example.sea.work().strokes.size + 1
  tab.click("New paper")
  choose(tab, last_drawing)
  expect saved_work(tab) == with_dot
}

test "friends' links don't push out my drawing, even if I add to one" {
  adds_dot = each(false, true)
  tab = open_page()
  draw_line(tab, :red)
  tab.visit(link_to([line_in(:green)]))
  tab.reload()
  expect colors(tab) == [:green]
  tab.visit(link_to([line_in(:blue)]))
  if adds_dot { add_dot(tab) }
  tab.click("New paper")
  choose(tab, last_drawing)
  expect colors(tab) == [:red] and is_offered(tab, link_changes) == adds_dot
}

test "a dot on a puzzle that had no ink is kept apart from my drawing" {
  set_time_limit(120s)
  tab = open_page()
  draw_line(tab, :red)
  tab.visit(puzzle_with([]))
  add_dot(tab)
  answer(tab, 2, 1)
  tab.visit(puzzle_with([line_in(:green)]))
  tab.reload()
  choose(tab, last_drawing)
  expect colors(tab) == [:red]
  choose(tab, link_changes)
  expect colors(tab) == [:navy] and headline(tab) == "2 linked loops"
  expect not tab.is_visible(css(".puzzle"))
  choose(tab, last_drawing)
  expect colors(tab) == [:red]
}

test "opening my changes to a link keeps my drawing, and Undo brings back the one before" {
  set_time_limit(120s)
  tab = open_page()
  draw_line(tab, :red)
  tab.visit(link_to([line_in(:green)]))
  tab.visit(puzzle_with([line_in(:blue)]))
  expect not is_offered(tab, link_changes)
  add_dot(tab)
  tab.click("New paper")
  draw_line(tab, :orange)
  choose(tab, link_changes)
  expect colors(tab) == [:blue, :navy] and tab.is_visible("Cut and see")
  choose(tab, last_drawing)
  expect colors(tab) == [:orange]
  for _ in 0..2 { tab.click("Undo") }
  expect colors(tab) == [:orange]
  choose(tab, last_drawing)
  expect colors(tab) == [:red]
}

test "only my latest changes to a link are kept, and erasing a stroke is one" {
  set_time_limit(120s)
  tab = open_page()
  draw_line(tab, :red)
  tab.visit(link_to([line_in(:green)]))
  add_dot(tab)
  tab.visit(link_to([line_in(:blue), line_in(:purple, down: 400)]))
  tab.click("Eraser")
  draw(tab, [(0, 400)])
  choose(tab, Example.sea.label)
  choose(tab, last_drawing)
  expect colors(tab) == [:red]
  choose(tab, link_changes)
  expect colors(tab) == [:blue]
}

test "erasing a link's stroke makes it my own, but twisting, cutting or a dot that's gone doesn't" {
  set_time_limit(120s)
  change = each("erase", "cut", "dot")
  tab = open_page()
  draw_line(tab, :red)
  tab.visit(link_to([line_in(:green), line_in(:blue, down: 400)]))
  if change == "cut" {
    for button in ["2 half twists", "Scissors", "Cut at a third"] { tab.click(button) }
  } else {
    if change == "dot" { add_dot(tab) }
    tab.click("Eraser")
    draw(tab, [(0, if change == "dot" { 300 } else { 120 })])
  }

  tab.click("New paper")
  choose(tab, last_drawing)
  expect colors(tab) == [:red] and is_offered(tab, link_changes) == (change == "erase")
  if change == "erase" {
    choose(tab, link_changes)
    expect colors(tab) == [:blue]
  }
}

test "a link whose every stroke I've erased isn't kept, and pushes nothing out" {
  set_time_limit(120s)
  tab = open_page(is_blank: false, address: link_to([line_in(:green)]))
  add_dot(tab)
  tab.visit(link_to([line_in(:blue)]))
  tab.click("Eraser")
  draw(tab, [(0, 120)])
  expect colors(tab) == []
  tab.click("New paper")
  choose(tab, link_changes)
  expect colors(tab) == [:green, :navy] and not is_offered(tab, last_drawing)
}

test "a link with no ink is still a link after a twist and a reload, and new paper isn't one" {
  set_time_limit(120s)
  tab = open_page()
  draw_line(tab, :red)
  tab.visit(link_to([], band: Band { half_twists: 2 }))
  tab.click("3 half twists")
  tab.reload()
  for color in [Color.green, Color.blue] {
    draw_line(tab, color)
    tab.click("New paper")
  }

  for (entry, color) in [(last_drawing, Color.blue), (link_changes, Color.green)] {
    choose(tab, entry)
    expect colors(tab) == [color] and saved_work(tab).band == Band { half_twists: 3 }
  }
}

test "a link that's opened in a new tab shows in the old one, and keeps my drawing" {
  tab = open_page()
  draw_line(tab, :red)
  _ = open_page(address: link_to([line_in(:green)]))
  expect strip_color(tab, 0, 120) == green
  choose(tab, last_drawing)
  expect colors(tab) == [:red]
}

// The work that a reload would leave under an entry of the menu. Another browser is asked, so that
// asking changes nothing here.
fn kept_under(entry: Str, tab: BrowserTab, other: BrowserTab) -> Work? {
  for key in other.stored_keys(:local) { other.store(:local, key, none) }
  for key in tab.stored_keys(:local) { other.store(:local, key, tab.stored(:local, key)) }
  if not is_offered(other, entry) { return none }
  choose(other, entry)
  saved_work(other)
}

type Step = dot | twist | cut | new_paper | example | last | reload

test "whatever I do, the kept drawing is the last one of my own that was replaced" {
  set_time_limit(240s)
  var chance = random.new(each(1, 2))
  (tab, other) = (open_page(), open_page(browser: "other"))
  var expected: Work? = none, is_mine = false
  for number in 0..24 {
    step = if number % 6 == 0 { Step.dot } else { Step.all[chance.below(Step.all.size)] }
    if step == :last and expected is none { continue }
    before = saved_work(tab)
    match step {
      :dot => {
        tab.press("p")
        draw(tab, [(10 * number, 300)])
      }
      :twist => tab.click(chance.below(8).with_noun("half twist", "half twists"))
      :cut => {
        tab.press("s")
        tab.click("Cut at a third")
      }
      :new_paper => tab.click("New paper")
      :example => choose(tab, Example.all[chance.below(3)].label)
      :last => choose(tab, last_drawing)
      :reload => tab.reload()
    }

    if step == :last { expect saved_work(tab) == expected }
    if step is :new_paper | :example | :last {
      if is_mine { expected = before }
      is_mine = step == :last
      expect kept_under(last_drawing, tab, other) == expected
    }

    if step == :dot { is_mine = true }
  }
}

type LinkStep = dot | link | damaged_link | answer | new_paper | last | changes | reload | undo

// What the two entries should open, and where the work on the desk came from.
data Account {
  last: Work? = none,
  changes: Work? = none,
  is_link: Bool = false,
  has_dot: Bool = false,
}

test "whatever I do with links, each entry has the last work of its own kind that was replaced" {
  set_time_limit(360s)
  var chance = random.new(each(1, 2, 3))
  (tab, other) = (open_page(), open_page(browser: "other"))
  var account = Account {}, undo_steps = List<Account>()
  for number in 0..24 {
    step = match number % 6 {
      0 | 2 => LinkStep.dot
      1 => LinkStep.link
      else => LinkStep.all[1 + chance.below(LinkStep.all.size - 1)]
    }

    (before, earlier) = (saved_work(tab), copy account)
    if step == :last and account.last is none { continue }
    if step == :changes and account.changes is none { continue }
    if step == :answer and not before.is_waiting() { continue }
    strokes = List.filled(chance.below(2), stroke_through([(number, 50)]))
    sent = link.write(Parcel {
      kind: Kind.all[chance.below(2)],
      drawing: Drawing { band: Band { cuts: [4] }, strokes },
    })

    match step {
      :dot => draw(tab, [(10 * number, 300)])
      :link => tab.visit("/#{sent}")
      :damaged_link => tab.visit("/#{sent}x")
      :answer => answer(tab, 2, 1)
      :new_paper => tab.click("New paper")
      :last => choose(tab, last_drawing)
      :changes => choose(tab, link_changes)
      :reload => tab.reload()
      :undo => tab.press("ctrl+z")
    }

    if step == :last { expect saved_work(tab) == account.last }
    if step == :changes { expect saved_work(tab) == account.changes }
    if step is :link | :new_paper | :last | :changes {
      unmarked = Work { ..before, guess: none }
      if account.has_dot and account.is_link { account.changes = unmarked }
      if account.has_dot and not account.is_link { account.last = unmarked }
      account.is_link = step is :link | :changes
      account.has_dot = step is :last | :changes
    }

    if step == :dot { account.has_dot = true }
    if step == :reload { undo_steps.clear() }
    if step == :undo and undo_steps.pop() is some(back) {
      account = Account {
        ..back,
        last: if back.last is none { earlier.last } else { back.last },
        changes: if back.changes is none { earlier.changes } else { back.changes },
      }
    } else if saved_work(tab) != before {
      undo_steps.push(earlier)
    }

    if step != :dot {
      expect kept_under(last_drawing, tab, other) == account.last
      expect kept_under(link_changes, tab, other) == account.changes
    }
  }
}

test "work that was saved and kept before there were links still opens, and is my own" {
  tab = open_page()
  for (key, color) in [("twisted-loop", "green"), ("twisted-loop-kept", "red")] {
    saved = `{"band":{"half_twists":2,"cuts":[4]},"strokes":[{"face":"front","pen":{"color":"INK","nib":"medium","copies":"off","flips_copies":false},"points":[{"x":1920,"y":120}]}]}`
    tab.store(:local, key, saved.replace("INK", color))
  }

  tab.reload()
  expect headline(tab) == "2 linked loops" and not tab.is_visible(css(".puzzle"))
  for ink in [green, red, green] {
    expect strip_color(tab, 0, 120) == ink
    choose(tab, last_drawing)
  }
}

// A dot, as the page saved it before it recorded whether work began as a link.
fn older_dot(color: Color, rest: Str = "") -> Text {
  dot = stroke_through([(1920, 120)], pen: Pen { color })
  "\{\"strokes\":[{json.encode(dot)}]{rest}}"
}

const with_links_ink = `,"received":[{"face":"front","pen":{},"points":[{"x":0,"y":0}]}]`

test "older work that has a link's ink or a puzzle is kept apart, even once its marks have gone" {
  set_time_limit(120s)
  sign = each(with_links_ink, `,"cuts_to_come":[4]`, `,"guess":{"loops":1,"one_sided":0}`)
  tab = open_page()
  tab.store(:local, "twisted-loop-kept", older_dot(:red))
  tab.store(:local, "twisted-loop", older_dot(:green, rest: sign))
  tab.reload()
  if tab.is_visible("Cut and see") {
    answer(tab, 2, 1)
    tab.click("2 half twists")
  }

  for _ in 0..2 {
    choose(tab, last_drawing)
    expect colors(tab) == [:red]
    choose(tab, link_changes)
    expect colors(tab) == [:green]
  }
}

test "a changed link that was already my last drawing stays there, and Undo puts it back there" {
  set_time_limit(120s)
  (tab, other) = (open_page(), open_page(browser: "other"))
  (older, newer) = (older_dot(:red, rest: with_links_ink), older_dot(:blue, rest: with_links_ink))
  tab.store(:local, "twisted-loop-kept", older)
  tab.store(:local, "twisted-loop-kept-link", newer)
  draw_line(tab, :green)
  choose(tab, last_drawing)
  expect colors(tab) == [:red]
  for button in ["Undo", "Undo"] { tab.click(button) }

  // The second time replaces nothing, so there would be no step for Undo.
  for _ in 0..2 { choose(tab, last_drawing) }
  for (entry, text) in [(last_drawing, older), (link_changes, newer)] {
    expect kept_under(entry, tab, other) == Work { ..json.decode<Work>(text), is_from_link: true }
  }
}

// Leaves a red line kept, and a green one on the desk.
fn red_then_green() -> BrowserTab {
  tab = open_page()
  draw_line(tab, :red)
  tab.click("New paper")
  draw_line(tab, :green)
  tab
}

fn colors_kept(tab: BrowserTab) -> List<Color> {
  tab.reload()
  choose(tab, last_drawing)
  colors(tab)
}

test "Undo and Redo of a swap swap back, so that neither drawing is lost" {
  (steps, on_desk, in_menu) = each((1, Color.green, Color.red), (2, Color.red, Color.green))
  tab = red_then_green()
  choose(tab, last_drawing)
  for button in ["Undo", "Redo"][..steps] { tab.click(button) }
  expect colors(tab) == [on_desk]
  expect colors_kept(tab) == [in_menu]
}

test "Undo of New paper brings back the drawing that it pushed out, and never leaves none kept" {
  tab = red_then_green()
  tab.click("New paper")
  for _ in 0..4 { tab.click("Undo") }
  expect colors(tab) == [] and tab.is_disabled("Undo")
  expect colors_kept(tab) == [:red]
}

test "a line that's still being drawn is part of the drawing that's kept" {
  tab = open_page()
  begin_stroke(tab, [(-200, 100), (200, 100)])
  tab.press_in("New paper", "enter")
  tab.pointer_up()
  expect colors_kept(tab) == [:navy]
}

test "a line that's still being drawn is kept, and isn't added to the link's drawing" {
  tab = open_page()
  begin_stroke(tab, [(-200, 100), (200, 100)])
  tab.visit(link_to([line_in(:green)]))
  tab.pointer_up()
  expect colors(tab) == [:green]
  choose(tab, last_drawing)
  expect colors(tab) == [:navy]
}

const no_room = "no room to keep your drawing"

test "if there's no room to keep a drawing, the page says so, and Undo brings it back" {
  way = each("New paper", Example.vine.label, last_drawing)
  tab = red_then_green()
  tab.set_storage_full(true)
  expect not tab.has_text(css("body"), no_room)
  if way == "New paper" { tab.click(way) } else { choose(tab, way) }
  expect tab.has_text(css("body"), no_room) and strip_color(tab, -300, 120) != green
  tab.press("ctrl+z")
  expect strip_color(tab, -300, 120) == green
  tab.set_storage_full(false)
  expect colors_kept(tab) == [:red]
}

fn changed_link(color: Color) -> Work {
  Work { is_from_link: true, strokes: [stroke_through([(1920, 120)], pen: Pen { color })] }
}

test "if there's no room for my changes to a link, the page says so, and both entries stay" {
  set_time_limit(120s)
  tab = red_then_green()
  for color in [Color.blue, Color.green] {
    load(tab, changed_link(color))
    tab.set_storage_full(color == :green)
    tab.click("New paper")
    expect tab.has_text(css("body"), no_room) == (color == :green)
  }

  tab.press("ctrl+z")
  expect strip_color(tab, 0, 120) == green
  tab.set_storage_full(false)
  other = open_page(browser: "other")
  expect kept_under(link_changes, tab, other) == changed_link(:blue)
  expect colors_kept(tab) == [:red]
}

test "changes to a link that another tab kept are neither missed nor undone" {
  tab = open_page()
  load(tab, changed_link(:green))
  tab.click("New paper")
  tab.store(:local, "twisted-loop-kept-link", json.encode(changed_link(:blue)), is_heard: false)
  choose(tab, link_changes)
  expect colors(tab) == [:blue]
  tab.click("Undo")
  expect colors(tab) == [] and tab.is_disabled("Undo")
}

test "a drawing that's only kept in another tab is neither missed nor lost" {
  tab = red_then_green()
  blue = Work { strokes: [stroke_through([(0, 0)], pen: Pen { color: :blue })] }
  tab.store(:local, "twisted-loop-kept", json.encode(blue), is_heard: false)
  choose(tab, last_drawing)
  expect colors(tab) == [:blue]
  tab.click("Undo")
  expect colors(tab) == [:green] and tab.is_disabled("Undo")

  // Redo would have put the green line on the shelf.
  tab.store(
    :local,
    "twisted-loop-kept",
    json.encode(Work { ..blue, band: Band { cuts: [1] } }),
    is_heard: false,
  )
  tab.click("Redo")
  expect colors_kept(tab) == [:blue] and saved_work(tab).band.cuts == [1]
}

test "two tabs share the kept drawing" {
  tab = red_then_green()
  other = open_page()
  other.click("New paper")
  choose(tab, last_drawing)
  expect colors(tab) == [:green]
}

// Fills the browser's storage with something else, until fewer than 1,000 letters more would fit.
fn crowd(tab: BrowserTab) {
  used = tab.stored_keys(:local).sum(key => key.size + (tab.stored(:local, key) else "").size)
  tab.store(:local, "other", "x".repeat(5 * 1024 * 1024 - used - 1000))
}

test "a drawing that only fits in the browser once is kept, and swaps with a small one" {
  set_time_limit(120s)
  tab = open_page()
  large = Work { strokes: [stroke_through(List.filled_by(400, i => (Int(i), 100 + i % 2)))] }
  load(tab, large)
  crowd(tab)
  tab.click("New paper")
  draw_line(tab, :red)
  choose(tab, last_drawing)
  expect not tab.has_text(css("body"), no_room)
  expect saved_work(tab) == large
  expect colors_kept(tab) == [:red]
}
