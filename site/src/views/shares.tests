// Compares each loop's share of the ink with the ink that the browser really paints.
import test_tabs { BrowserTab, css }
import ../rules/band { Band }
import ../rules/ink { Pen }
import ../rules/pieces
import ../rules/work { Work }
import ../testing/flat_strip { draw, scroll_to }
import ../testing/png { Picture }
import ../testing/printed { download_strip, printed_left, printed_top }
import ../testing/strokes { stroke_through }
import ../testing/tabs { ink_shares, load, open_page, settle }

with test_tabs

// How much red there is in each row, on both faces. The outline and the fold are gray, and add
// none.
fn red_by_row(picture: Picture) -> List<Int> {
  var rows = List.filled(12, 0)
  for y in 0..720 {
    row = if y < 360 { y / 30 } else { (719 - y) / 30 }
    for x in 0..2880 {
      color = picture.color_at(printed_left + x, printed_top + y)
      rows[row] += color.r - color.g
    }
  }

  rows
}

test "a short, broad stroke across the middle is shared evenly, whichever way it's drawn" {
  tab = open_page()
  tab.click("0 half twists")
  tab.click("Broad")
  draw(tab, each([(0, 200), (0, 280)], [(0, 280), (0, 200)]))
  tab.click("Scissors")
  tab.click("Cut down the middle")
  expect ink_shares(tab) == ["50% of the ink", "50% of the ink"]
}

test "each loop's percentage is its part of the painted ink" {
  set_time_limit(120s)
  band = each(Band { half_twists: 0, cuts: [2, 5, 6, 9] }, Band { half_twists: 1, cuts: [2, 5] })
  broad = Pen { color: :red, nib: :broad }
  strokes = [
    stroke_through([(300, 190), (300, 250)], pen: broad),
    stroke_through([(500, 72)], pen: Pen { ..broad, copies: :two }),
    stroke_through([(700, 30), (780, 130), (900, 150)], face: :back, pen: Pen { color: :red }),
    stroke_through([(3790, 330), (3900, 372)], pen: broad),
    stroke_through([(100, 390), (220, 350)], face: :back, pen: Pen {
      color: :red,
      nib: :fine,
      copies: :four,
      flips_copies: true,
    }),
    // These go over the others, and over themselves.
    stroke_through([(270, 170), (330, 260), (270, 230), (330, 180)], pen: broad),
    stroke_through([(0, 76), (420, 90)], pen: Pen { color: :red, copies: :twelve }),
  ]

  // The picture is taken before the cuts, whose dashes would hide some ink.
  tab = open_page()
  load(tab, Work { band: Band { ..band, cuts: [] }, strokes })
  painted = red_by_row(download_strip(tab))
  load(tab, Work { band, strokes })
  said = ink_shares(tab)
  loops = pieces.pieces(band)
  expect said.size == loops.size
  for i, piece in loops {
    var on_loop = 0
    for row, amount in painted {
      if piece.has(row) { on_loop += amount }
    }

    percent = said[i].cut('%').0.to_float() else panic("it says {said[i]}")
    expect percent.is_near(100.0 * F64(on_loop) / F64(painted.sum()), 1.0)
  }
}

fn broad_pen_on(half_twists: Str) -> BrowserTab {
  tab = open_page()
  tab.click(half_twists)
  tab.click("Broad")
  tab
}

fn draw_level(tab: BrowserTab, down: Int) { draw(tab, [(-400, down), (400, down)]) }

fn shares_after(tab: BrowserTab, cut: Str) -> List<Text> {
  tab.click("Scissors")
  tab.click(cut)
  ink_shares(tab)
}

test "a line that's drawn in three colors has the same share as one that's drawn once" {
  tab = broad_pen_on("0 half twists")
  for color in ["Navy", "Red", "Green"] {
    tab.click(color)
    draw_level(tab, 120)
  }

  draw_level(tab, 360)
  expect shares_after(tab, "Cut down the middle") == ["50% of the ink", "50% of the ink"]
}

test "a stroke that goes there, back and there again has the same share as one that goes there" {
  tab = broad_pen_on("0 half twists")
  draw(tab, [(-400, 120), (400, 120), (-400, 120), (400, 120)])
  draw_level(tab, 360)
  expect shares_after(tab, "Cut down the middle") == ["50% of the ink", "50% of the ink"]
}

test "copies that run into each other count as one line all the way round" {
  tab = broad_pen_on("0 half twists")
  draw_level(tab, 360)
  tab.type("Copies", "12 a lap")
  draw_level(tab, 120)
  expect shares_after(tab, "Cut down the middle") == ["82% of the ink", "18% of the ink"]
}

test "going over the part of a line that's past the tape adds nothing" {
  tab = broad_pen_on("1 half twist")
  draw_level(tab, 60)
  scroll_to(tab, 3600)
  draw(tab, [(-160, 240), (640, 240)])
  scroll_to(tab, 3840 + 200)
  draw(tab, [(-200, 240), (200, 240)])
  expect shares_after(tab, "Cut at a third") == ["50% of the ink", "50% of the ink"]
}

test "a line that's right behind another counts as well" {
  tab = broad_pen_on("1 half twist")
  draw_level(tab, 60)
  draw_level(tab, 240)
  tab.click("Turn over")
  draw_level(tab, 240)
  expect shares_after(tab, "Cut at a third") == ["33% of the ink", "67% of the ink"]
}

test "the shares follow a drawing of 500 strokes with copies, as it's drawn on, rubbed and undone" {
  set_time_limit(120s)
  pen = Pen { nib: :broad, copies: :twelve }
  upper = List.filled_by(499, i => stroke_through([(i, 120), (i + 40, 120)], pen: pen))
  tab = broad_pen_on("0 half twists")
  load(tab, Work {
    band: Band { half_twists: 0, cuts: [6] },
    strokes: upper + [stroke_through([(0, 420), (400, 420)], pen: pen)],
  })

  expect ink_shares(tab) == ["50% of the ink", "50% of the ink"]
  draw_level(tab, 300)
  expect ink_shares(tab) == ["45% of the ink", "55% of the ink"]
  tab.click("Eraser")
  draw(tab, [(0, 420)])
  expect ink_shares(tab) == ["82% of the ink", "18% of the ink"]
  tab.click("Undo")
  settle()
  expect ink_shares(tab) == ["45% of the ink", "55% of the ink"]
}
