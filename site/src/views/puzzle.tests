import json
import test_tabs { BrowserTab, becomes_true, css, role, wait }
import ../rules/band { Band }
import ../rules/examples { Example }
import ../rules/work { Work }
import ../testing/examples_menu { choose, link_changes }
import ../testing/flat_strip { dashed_lines, draw_line, strip_color }
import ../testing/palette { mat }
import ../testing/sharing { address_of, answer, open_link, open_puzzle, sent_link, two_cuts }
import ../testing/tabs { colors, headline, hint, load, open_page, saved_work }

with test_tabs

const first = "How many loops will there be?"
const second = "How many will have just one side?"

fn marks(tab: BrowserTab) -> List<Text> { tab.texts(css(".puzzle [role=status] dd")) }

fn is_asking_afresh(tab: BrowserTab) -> Bool {
  tab.value(first) == "" and tab.value(second) == "" and tab.is_disabled("Cut and see")
}

test "the sea's puzzle is marked, and Undo gives the uncut band and the questions" {
  tab = open_puzzle(Work { ..Example.sea.work(), band: Band { cuts: [6] } })
  expect is_asking_afresh(tab) and marks(tab) == []
  answer(tab, 2, 0)
  expect headline(tab) == "1 loop with 2 sides" and not tab.is_visible(first)
  expect marks(tab) == ["You guessed 2, and it's 1.", "Right"] and dashed_lines(tab) == []
  tab.click("Undo")
  expect headline(tab) == "1 loop with 1 side" and dashed_lines(tab) == [6]
  expect is_asking_afresh(tab) and marks(tab) == []
  tab.click("Redo")
  expect marks(tab) == ["You guessed 2, and it's 1.", "Right"]
}

fn choices(tab: BrowserTab, question: Int) -> Int {
  tab.count(css(".puzzle label:nth-of-type({question}) option:not([value=''])"))
}

test "both answers are needed, and the second goes no higher than the first" {
  tab = open_puzzle(two_cuts)
  tab.type(first, "12")
  expect choices(tab, 1) == 12 and choices(tab, 2) == 13 and tab.is_disabled("Cut and see")
  tab.type(second, "3")
  tab.type(first, "3")
  expect choices(tab, 2) == 4 and tab.value(second) == "3" and tab.is_enabled("Cut and see")
  tab.type(first, "2")
  expect tab.value(second) == "" and tab.is_disabled("Cut and see")
  answer(tab, 3, 2)
  expect marks(tab) == ["Right", "You guessed 2, and it's 1."]
}

test "a puzzle can be answered by the keyboard alone, and the focus stays with it" {
  tab = open_puzzle(two_cuts)
  expect tab.is_focused(role(:region, "Puzzle"))
  for key in ["tab", "down", "right", "down", "tab", "down", "down", "tab", "enter"] {
    tab.press(key)
  }

  expect marks(tab) == ["Right", "Right"] and tab.is_focused(role(:region, "Puzzle"))
}

test "a screen reader is told the questions, the twists and where the dashes are" {
  tab = open_puzzle(two_cuts)
  for question in [first, second] {
    expect tab.attribute(role(:field, question), "aria-describedby") == "dashes"
  }

  expect tab.texts(css("#dashes"))
    == ["The paper has 1 half twist, and its front has dashes this far down: 1/4, 1/3, 2/3, 3/4."]
}

test "a puzzle that I've drawn on can be answered when it comes back as my changes to a link" {
  set_time_limit(120s)
  tab = open_puzzle(Work { band: Band { half_twists: 2, cuts: [3, 4, 9] } })
  draw_line(tab, :red)
  tab.reload()
  tab.click("New paper")
  expect not tab.is_visible(first)
  choose(tab, link_changes)
  answer(tab, 4, 0)
  expect marks(tab) == ["Right", "Right"] and colors(tab) == [:red]

  // Its marks end when it's replaced.
  tab.click("New paper")
  choose(tab, link_changes)
  expect marks(tab) == [] and headline(tab) == "4 linked loops"
}

test "the marks outlast drawing and a reload, and go when the twists, cuts or work change" {
  set_time_limit(120s)
  tab = open_puzzle(two_cuts)
  answer(tab, 5, 1)
  draw_line(tab, :red)
  tab.click("1 half twist")
  tab.reload()
  tab.click("Scissors")
  for change in ["2 half twists", "Cut down the middle", "Mend all cuts", "New paper"] {
    expect marks(tab) == ["You guessed 5, and it's 3.", "Right"]
    tab.click(change)
    expect not tab.is_visible(css(".puzzle"))
    tab.click("Undo")
  }
}

test "another link to a puzzle asks its questions afresh" {
  tab = open_puzzle(two_cuts)
  again = address_of(sent_link(tab, :puzzle))
  tab.type(first, "3")
  tab.visit(again)
  expect is_asking_afresh(tab)
  tab.type(first, "3")
  load(tab, Work { cuts_to_come: [6] })
  expect is_asking_afresh(tab)
}

test "two tabs answer one puzzle once, and a guess isn't given to a puzzle that wasn't showing" {
  tab = open_puzzle(two_cuts)
  other = open_page(browser: "friend")
  other.type(first, "7")
  answer(tab, 3, 1)
  expect marks(other) == ["Right", "Right"] and not other.is_visible(first)
  tab.click("Undo")
  missed = Work { cuts_to_come: [6] }
  tab.store(:local, "twisted-loop", json.encode(missed), is_heard: false)
  answer(tab, 3, 1)
  expect saved_work(tab) == missed and is_asking_afresh(tab)
}

test "the questions, the model and the strip are in view together, whatever the twists" {
  set_time_limit(120s)
  (width, height) = each((1366, 768), (390, 800))
  tab = open_page(has_touch: width < 400)
  tab.resize(width, height)
  for half_twists in 0..=3 {
    load(tab, Work { band: Band { half_twists }, cuts_to_come: [4] })
    boxes = [".puzzle", "#model", "#strip"].map(part => tab.bounding_box(css(part)))
    expect boxes.all(box => box.y >= 0.0 and box.y + box.height <= F64(height))
    expect not tab.overflows_horizontally(css("html"))
  }
}

test "the scissors run along each cut in turn, and the loops and marks come after the last" {
  set_time_limit(240s)
  tab = open_puzzle(two_cuts, is_calm: false)
  tab.click("Hold still")
  answer(tab, 5, 1)

  // Each cut takes 0.6 seconds to begin, and 2.4 for each of its two laps.
  always(
    () => marks(tab) == [] and headline(tab) == "1 loop with 1 side",
    () => {
      wait(1500ms)
      expect strip_color(tab, -500, 120) == mat and dashed_lines(tab) == [4, 8, 9]
      wait(5s)
      expect strip_color(tab, -500, 160) == mat and dashed_lines(tab) == [8]
      wait(3s)
    },
  )

  expect becomes_true(1s, () => marks(tab) == ["You guessed 5, and it's 3.", "Right"])
  expect headline(tab) == "3 linked loops" and not tab.is_visible("Skip")
  tab.click("2 half twists")
  expect marks(tab) == [] and headline(tab) == "3 linked loops"
  expect tab.texts(css(".facts li:first-child")) == ["2 sides", "2 sides", "2 sides"]
}

test "two cuts that a twist has put on one slit are one run, and come apart again without it" {
  set_time_limit(120s)
  sender = open_page()
  for button in ["0 half twists", "Scissors", "Cut at a third", "Cut elsewhere"] {
    sender.click(button)
  }

  sender.click("2/3 of the way down")
  expect headline(sender) == "3 separate loops"
  sender.click("1 half twist")
  expect headline(sender) == "2 linked loops"
  tab = open_link(sent_link(sender, :puzzle), is_calm: false)
  tab.click("Hold still")
  answer(tab, 2, 1)

  // One cut of two laps takes 5.4 seconds.
  wait(2s)
  expect hint(tab) == "Cutting…"
  wait(3s)
  expect hint(tab).starts_with("One lap done") and marks(tab) == []
  expect becomes_true(1s, () => marks(tab) == ["Right", "Right"])
  tab.click("0 half twists")
  expect headline(tab) == "3 separate loops"
}

test "the scissors follow the dashes from the back too" {
  tab = open_puzzle(Work { band: Band { half_twists: 2, cuts: [3, 4] } }, is_calm: false)
  tab.click("Turn over")
  answer(tab, 3, 0)
  wait(1500ms)
  expect strip_color(tab, -500, 360) == mat and dashed_lines(tab) == [8]
}

test "Skip, Escape or a reload finishes all the cuts at once, and Undo takes them all back" {
  set_time_limit(120s)
  tab = open_puzzle(two_cuts, is_calm: false)
  for way in ["Undo", "Skip", "escape", "reload"] {
    answer(tab, 3, 1)
    wait(1s)
    expect marks(tab) == [] and tab.is_visible("Skip")
    match way {
      "escape" => tab.press(way)
      "reload" => tab.reload()
      else => tab.click(way)
    }

    expect not tab.is_visible("Skip")
    if way != "Undo" {
      expect marks(tab) == ["Right", "Right"] and headline(tab) == "3 linked loops"
    }

    if way is "Skip" | "escape" { tab.click("Undo") }
    if way != "reload" {
      expect is_asking_afresh(tab) and dashed_lines(tab) == [3, 4, 8, 9]
    }
  }
}
