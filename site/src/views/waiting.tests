// A puzzle that hasn't been answered yet.
import json
import test_tabs { BrowserTab, TestColor, css }
import ../rules/band { Band }
import ../rules/examples { Example }
import ../rules/ink { Pen }
import ../rules/work { Work }
import ../testing/examples_menu { choose, link_changes }
import ../testing/flat_strip {
  begin_stroke, dashed_lines, draw, draw_line, model_colors, strip_color,
}
import ../testing/palette { red, white }
import ../testing/png { Picture }
import ../testing/printed {
  download_strip, file_names, printed_color, printed_dashes, printed_rows,
}
import ../testing/sharing { address_of, links_offered, open_link, open_puzzle, sent_link, two_cuts }
import ../testing/strokes { stroke_through }
import ../testing/tabs { colors, headline, load, open_page, saved_work, settle }

with test_tabs

const only_the_puzzle: List<Text> = ["Link to a puzzle"]

test "Send offers a puzzle once there's a cut, and it opens uncut, with dashes" {
  tab = open_page(is_blank: false)
  expect links_offered(tab) == ["Link to the drawing"]
  for button in ["Scissors", "Cut down the middle"] { tab.click(button) }
  expect links_offered(tab) == ["Link to the drawing", "Link to a puzzle"]
  friend = open_link(sent_link(tab, :puzzle))
  expect headline(friend) == "1 loop with 1 side"
  expect friend.texts(css(".loop h3, .facts li")) == ["The whole band", "1 side", "1 half twist"]
  expect dashed_lines(friend) == [6] and links_offered(friend) == only_the_puzzle
  expect address_of(sent_link(friend, :puzzle)) == address_of(sent_link(tab, :puzzle))
}

test "dashes mark every line that will be cut, on either face, and show on dark ink" {
  tab = open_puzzle(two_cuts)
  expect dashed_lines(tab) == [3, 4, 8, 9]
  load(tab, Work { band: Band { half_twists: 2 }, cuts_to_come: [1, 4] })
  expect dashed_lines(tab) == [1, 4]
  tab.click("Turn over")
  for button in ["Broad", "Navy"] { tab.click(button) }
  draw(tab, [(-600, 320), (-300, 320)])
  expect dashed_lines(tab) == [8, 11]
}

fn dark_spots_on_model(tab: BrowserTab) -> Int {
  settle()
  box = tab.bounding_box(css("#model"))
  var dark = 0
  for i in 0..200 {
    (x, y) = (box.width / 2.0 + 5.0 * F64(i % 2), box.height * (0.6 + 0.001 * F64(i)))
    color = tab.color_at(css("#model"), x, y)
    if color.a == 255 and color.r < 120 { dark += 1 }
  }

  dark
}

test "the model has the dashes too" {
  set_time_limit(120s)
  tab = open_page()
  ring = Band { half_twists: 0 }
  load(tab, Work { band: ring })
  expect dark_spots_on_model(tab) == 0
  load(tab, Work { band: ring, cuts_to_come: [6] })
  expect dark_spots_on_model(tab) > 0
}

// The pixels of the instructions, which are all that's above the rectangle.
fn instructions(picture: Picture) -> List<TestColor> {
  List.filled_by(picture.width * 190, i => picture.color_at(i % picture.width, i / picture.width))
}

test "a waiting puzzle's strip to print has the sender's dashes, ink and instructions, on white" {
  set_time_limit(120s)
  work = Work { ..two_cuts, strokes: [stroke_through([(2000, 20)], pen: Pen { color: :red })] }
  sender = open_page()
  load(sender, work)
  (sent, waiting) = (download_strip(sender), download_strip(open_puzzle(work)))
  expect printed_dashes(waiting) == printed_dashes(sent) and printed_dashes(sent).size == 8
  expect instructions(waiting) == instructions(sent) and printed_color(waiting, 2000, 20) == red
  expect printed_rows(waiting).all(color => color == white)

  // There's no room below it for a key.
  expect waiting.height == 990 and sent.height > 990
}

test "a puzzle's strip to print is the same as the sender's, once Cut and see is pressed" {
  set_time_limit(120s)
  sender = open_page()
  load(sender, two_cuts)
  tab = open_puzzle(two_cuts, is_calm: false)
  waiting = download_strip(tab)
  tab.type("How many loops will there be?", "3")
  tab.type("How many will have just one side?", "1")
  tab.click("Cut and see")
  expect download_strip(tab) == download_strip(sender) and tab.is_visible("Skip")
  tab.click("Undo")
  expect download_strip(tab) == waiting
  expect file_names(tab)
    == ["twisted-loop.png", "twisted-loop-3-linked-loops.png", "twisted-loop.png"]
}

test "a waiting puzzle can't be twisted or cut, and waits after a reload and once it's kept" {
  set_time_limit(120s)
  tab = open_puzzle(Work { band: Band { half_twists: 2, cuts: [3, 4, 9] } })
  tab.press("s")
  expect tab.attribute("Pen", "aria-pressed") == "true" and tab.is_disabled("Scissors")
  for count in 0..=7 {
    expect tab.is_disabled(count.with_noun("half twist", "half twists"))
  }

  draw_line(tab, :red)
  tab.reload()
  expect dashed_lines(tab) == [3, 4, 9]
  tab.click("New paper")
  expect dashed_lines(tab) == [] and tab.is_enabled("Scissors") and tab.is_enabled("0 half twists")
  choose(tab, link_changes)
  expect colors(tab) == [:red] and headline(tab) == "1 loop with 2 sides"
  expect links_offered(tab) == only_the_puzzle and dashed_lines(tab) == [3, 4, 9]
}

test "an example leaves a puzzle and takes the scissors, and Undo puts them down again" {
  tab = open_puzzle(two_cuts)
  choose(tab, Example.vine.label)
  expect tab.attribute("Scissors", "aria-pressed") == "true" and dashed_lines(tab) == []
  tab.click("Undo")
  expect tab.attribute("Pen", "aria-pressed") == "true" and not tab.is_visible("Mend all cuts")
}

test "a puzzle waits in a second tab, even one whose scissors were on the paper" {
  other = open_page(browser: "friend")
  other.click("Scissors")
  begin_stroke(other, [(-400, 240), (400, 240)])
  tab = open_puzzle(two_cuts)
  before = saved_work(tab)
  other.pointer_up()
  expect saved_work(other) == before and other.is_disabled("Scissors")
  expect dashed_lines(other) == [3, 4, 8, 9]
}

test "a tab that missed a puzzle's coming can't twist, cut or mend it" {
  set_time_limit(120s)
  tab = open_page(is_calm: false)
  waiting = Work { cuts_to_come: [6] }
  for button in ["3 half twists", "Cut down the middle", "Mend all cuts"] {
    load(tab, two_cuts)
    tab.click("Scissors")
    tab.store(:local, "twisted-loop", json.encode(waiting), is_heard: false)
    tab.click(button)
    expect saved_work(tab) == waiting and not tab.is_visible("Skip")
    expect headline(tab) == "1 loop with 1 side"
  }
}

// All that the page reads as, and its pictures' colors away from any dashes.
fn looks(tab: BrowserTab) -> (Text, List<Bool>, List<Text>) {
  words = tab.texts(css(".panel > :not(.puzzle), .model, .extras, .bench, .loops")).join("|")
  outline = model_colors(tab).map(color => color.a == 255)
  (words, outline, List.filled_by(12, row => strip_color(tab, 0, 40 * row + 20)))
}

test "a waiting puzzle looks and reads as its paper does uncut, even in the tab that cut it" {
  set_time_limit(240s)
  band = each(
    Band { half_twists: 0, cuts: [1, 6, 7] },
    Band { half_twists: 1, cuts: [6] },
    Band { half_twists: 5, cuts: [4, 10] },
  )
  strokes = [stroke_through([(1800, 20), (2000, 460)], pen: Pen { color: :red })].list()
  (tab, plain) = (open_page(), open_page(browser: "plain"))
  load(plain, Work { band: Band { ..band, cuts: [] }, strokes })
  load(tab, Work { band, strokes })
  expect looks(tab) != looks(plain)
  tab.click("Scissors")
  tab.visit(address_of(sent_link(tab, :puzzle)))
  expect looks(tab) == looks(plain) and tab.title() == plain.title()
}
