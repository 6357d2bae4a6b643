import random
import test_tabs { BrowserTab, becomes_true, css, in_row }
import ../rules/ink { Pen }
import ../rules/work { Work }
import ../testing/flat_strip { draw, scroll_to }
import ../testing/sharing { open_link, sent_link }
import ../testing/strokes { stroke_through }
import ../testing/tabs { headline, load, open_page, saved_work, settle }

with test_tabs

const drawing_link = "Link to the drawing"

test "a link opens every stroke, the twists and the cuts in another browser, and asks nothing" {
  set_time_limit(120s)
  tab = open_page()
  for button in ["3 half twists", "Broad", "Red"] { tab.click(button) }
  tab.type("Copies", "4 a lap")
  tab.click("Flip every other")
  draw(tab, [(-300, 60), (0, 110), (200, 90)])
  tab.type("Copies", "Off")
  for button in ["Fine", "Green"] { tab.click(button) }
  scroll_to(tab, 3720)
  draw(tab, [(-300, 220), (400, 260)])
  for button in ["Scissors", "Cut at a third"] { tab.click(button) }

  friend = open_link(sent_link(tab, :drawing))
  expect saved_work(tab).strokes.size == 2 and saved_work(friend).strokes == saved_work(tab).strokes
  expect headline(friend) == "2 linked loops"
  expect friend.count(css(".facts li", showing: "of the ink")) == 2
  expect friend.texts(css(".facts li")) == tab.texts(css(".facts li"))
  expect not friend.has_text(css("body"), "How many")
  friend.click("0 half twists")
  expect friend.texts(css(".facts li:nth-child(3)"))
    == ["same length, 1/3 as wide", "same length, 2/3 as wide"]
}

test "Copy copies the link that's shown, which is short for the sea and leaves out #loops" {
  tab = open_page(is_blank: false, address: "/#loops")
  tab.click("Send")
  shown = tab.value(css("#link-drawing"))
  expect shown.size < 2000 and shown.starts_with("http") and shown.contains("/#drawing-")
  expect not tab.is_visible("Copied.")
  tab.click(in_row(drawing_link, "Copy"))
  expect becomes_true(5s, () => tab.is_visible("Copied.")) and tab.copied() == shown
}

data Refusing {}

Refusing is Copier {
  fn write(self, text: Text) -> Copier.write { :refused }
}

test "the page says so if copying fails" with Copier = Refusing {} {
  tab = open_page()
  tab.click("Send")
  tab.click(in_row(drawing_link, "Copy"))
  settle()
  expect tab.is_visible("Copying failed. Select the link, and copy it yourself.")
  expect not tab.is_visible("Copied.")
}

// Fine strokes of 50 points each, which are anywhere on the paper.
fn scattered(count: Size) -> Work {
  var chance = random.new(1)
  Work {
    strokes: List.filled_by(
      count,
      _ => stroke_through(
        List.filled_by(50, _ => (chance.below(3840), chance.below(480))),
        pen: Pen { nib: :fine },
      ),
    ),
  }
}

test "200 strokes of 50 points are sent point for point" {
  set_time_limit(240s)
  tab = open_page()
  work = scattered(200)
  load(tab, work)
  sent = sent_link(tab, :drawing)
  expect sent.size <= 60_000 and saved_work(open_link(sent)).strokes == work.strokes
}

test "2,000 strokes of 50 points are too large, and there's no link" {
  set_time_limit(240s)
  tab = open_page()
  load(tab, scattered(2000))
  tab.click("Send")
  expect tab.has_text(css("dialog"), "This drawing is too large")
  expect tab.count(css("textarea")) == 0 and not tab.is_visible("Copy")
}
