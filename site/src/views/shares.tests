// Compares each loop's share of the ink with the ink that the browser really paints.
import test_tabs { BrowserTab, css }
import ../helpers { download_strip, draw, load, open_page, printed_left, printed_top }
import ../rules/band { Band }
import ../rules/ink { Pen, stroke_through }
import ../rules/pieces
import ../rules/work { Work }
import ../testing/png { Picture }

with test_tabs

fn shares_said(tab: BrowserTab) -> List<Text> { tab.texts(css(".loop .facts li:nth-child(4)")) }

// How much red there is in each row, on both faces. The outline and the fold are gray, and add
// none.
fn red_by_row(picture: Picture) -> List<Int> {
  var rows = List.filled(12, 0)
  for y in 0..720 {
    row = if y < 360 { y / 30 } else { (719 - y) / 30 }
    for x in 0..2880 {
      color = picture.color_at(printed_left + x, printed_top + y)
      rows[row] += color.r - color.g
    }
  }

  rows
}

test "a short, broad stroke across the middle is shared evenly, whichever way it's drawn" {
  tab = open_page()
  tab.click("0 half twists")
  tab.click("Broad")
  draw(tab, each([(0, 200), (0, 280)], [(0, 280), (0, 200)]))
  tab.click("Scissors")
  tab.click("Cut down the middle")
  expect shares_said(tab) == ["50% of the ink", "50% of the ink"]
}

test "each loop's percentage is its part of the painted ink, where no ink overlaps" {
  set_time_limit(120s)
  band = each(Band { half_twists: 0, cuts: [2, 5, 6, 9] }, Band { half_twists: 1, cuts: [2, 5] })
  broad = Pen { color: :red, nib: :broad }
  strokes = [
    stroke_through([(300, 190), (300, 250)], pen: broad),
    stroke_through([(500, 72)], pen: Pen { ..broad, copies: :two }),
    stroke_through([(700, 30), (780, 130), (900, 150)], face: :back, pen: Pen { color: :red }),
    stroke_through([(3790, 330), (3900, 372)], pen: broad),
    stroke_through([(100, 390), (220, 350)], face: :back, pen: Pen {
      color: :red,
      nib: :fine,
      copies: :four,
      flips_copies: true,
    }),
  ]

  // The picture is taken before the cuts, whose dashes would hide some ink.
  tab = open_page()
  load(tab, Work { band: Band { ..band, cuts: [] }, strokes })
  painted = red_by_row(download_strip(tab))
  load(tab, Work { band, strokes })
  said = shares_said(tab)
  loops = pieces.pieces(band)
  expect said.size == loops.size
  for i, piece in loops {
    var on_loop = 0
    for row, amount in painted {
      if piece.has(row) { on_loop += amount }
    }

    percent = said[i].cut('%').0.to_float() else panic("it says {said[i]}")
    expect percent.is_near(100.0 * F64(on_loop) / F64(painted.sum()), 1.0)
  }
}
