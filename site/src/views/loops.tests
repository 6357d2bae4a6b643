import test_tabs { BrowserTab, TestColor, css, wait }
import ../rules/band { Band }
import ../rules/ink { Pen }
import ../rules/work { Work }
import ../testing/flat_strip { draw, scroll_to }
import ../testing/palette { blue, deep_blue, deep_pink, hex, ink_in, navy, pink, red }
import ../testing/strokes { stroke_through }
import ../testing/tabs { ink_shares, load, open_page, settle }

with test_tabs

fn facts(tab: BrowserTab, tint: Str) -> List<Text> { tab.texts(css(".loop.{tint} .facts li")) }

fn side(tint: Str, number: Int) -> Text { css(".loop.{tint} figure:nth-child({number}) canvas") }

// The color at a spot on an unrolled side that's `laps` long, where the spot is in units of paper.
fn color_on(tab: BrowserTab, target: Str, laps: Int, along: Int, down: Int) -> Text {
  settle()
  scale = tab.bounding_box(target).width / F64(laps * 3840)
  hex(tab.color_at(target, F64(along) * scale, F64(down) * scale))
}

test "each mark turns up on one side of one loop, at the place where it belongs" {
  tab = open_page()
  tab.click("Broad")
  draw(tab, [(-300, 60), (300, 60)])
  scroll_to(tab, 3840 + 1000)
  tab.click("Red")
  draw(tab, [(-100, 380), (100, 380)])
  draw(tab, [(-100, 200), (100, 200)])
  tab.click("Scissors")
  tab.click("Cut at a third")
  tab.click("Look closer")
  expect facts(tab, "pink")
    == ["2 sides", "4 half twists", "twice as long, 1/3 as wide", "79% of the ink"]
  expect facts(tab, "blue")
    == ["1 side", "1 half twist", "same length, 1/3 as wide", "21% of the ink"]

  // The pink loop's other side begins on the back of the paper, where the lower red line is.
  expect [1000, 1920, 4840, 5760].map(along => color_on(tab, side("pink", 1), 2, along, 60))
    == [pink, navy, pink, pink]
  expect [1000, 1920, 4840, 5760].map(along => color_on(tab, side("pink", 2), 2, along, 60))
    == [red, deep_pink, deep_pink, deep_pink]
  expect [1000, 1920, 4840, 5760].map(along => color_on(tab, side("blue", 1), 2, along, 40))
    == [blue, blue, red, blue]
  expect tab.texts(css(".loop figcaption")) == ["One side", "The other side", "Its only side"]
}

test "ink that's drawn after a cut goes on its loop too" {
  tab = open_page()
  tab.click("2 half twists")
  tab.click("Scissors")
  tab.click("Cut at a third")
  expect facts(tab, "pink") == ["2 sides", "2 half twists", "same length, 1/3 as wide", "no ink"]
  tab.click("Pen")
  tab.click("Broad")
  draw(tab, [(-300, 300), (300, 300)])
  expect facts(tab, "blue")
    == ["2 sides", "2 half twists", "same length, 2/3 as wide", "100% of the ink"]
  expect color_on(tab, side("blue", 1), 1, 1920, 140) == navy
  expect color_on(tab, side("blue", 2), 1, 1920, 140) == deep_blue
}

test "three half twists cut down the middle make a trefoil" {
  tab = open_page()
  tab.click("3 half twists")
  expect facts(tab, "plain") == ["1 side", "3 half twists"]
  tab.click("Scissors")
  tab.click("Cut down the middle")
  expect facts(tab, "pink")
    == ["2 sides", "tied in a trefoil knot", "twice as long, 1/2 as wide", "no ink"]
}

test "a loop with one small dot doesn't say that it has no ink" {
  tab = open_page()
  tab.click("0 half twists")
  tab.click("Fine")
  draw(tab, [(0, 400)])
  tab.click("Broad")
  draw(tab, [(-600, 60), (600, 60)])
  tab.click("Scissors")
  tab.click("Cut at a third")
  tab.click("Cut down the middle")
  expect ink_shares(tab) == ["100% of the ink", "no ink", "under 1% of the ink"]
}

// The colors in a line down the middle of a loop's portrait.
fn portrait_colors(tab: BrowserTab, tint: Str) -> List<TestColor> {
  portrait = css(".loop.{tint} .portrait")
  box = tab.bounding_box(portrait)
  List.filled_by(80, i => tab.color_at(portrait, box.width / 2.0, box.height * F64(i) / 80.0))
}

test "a line all the way round is in the portrait of its own loop, and no other" {
  (half_twists, down, tint) = each((0, 80, "pink"), (0, 400, "yellow"), (1, 240, "blue"))
  line = stroke_through([(0, down), (7680, down)], pen: Pen { color: :red, nib: :broad })
  tab = open_page()
  load(tab, Work { band: Band { half_twists, cuts: [4, 8] }, strokes: [line] })
  for other in ["pink", "blue", "yellow"][..3 - half_twists] {
    expect (ink_in(portrait_colors(tab, other)) > 0) == (other == tint)
  }
}

test "the loops keep their shares of the ink until the scissors have finished" {
  tab = open_page(is_calm: false)
  load(tab, Work {
    band: Band { half_twists: 0, cuts: [6] },
    strokes: [stroke_through([(100, 400)])],
  })

  tab.click("Scissors")
  tab.click("Cut at a third")
  expect ink_shares(tab) == ["no ink", "100% of the ink"]
  tab.click("Skip")
  expect ink_shares(tab) == ["no ink", "no ink", "100% of the ink"]
}
