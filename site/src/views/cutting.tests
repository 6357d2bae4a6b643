import test_tabs { BrowserTab, css, role, wait }
import ../rules/band { Band }
import ../rules/ink { Nib, Pen }
import ../rules/paper { Face }
import ../rules/work { Work }
import ../testing/flat_strip { draw, scroll_to, strip_color, strip_pixel }
import ../testing/palette { blue, cream, deep_pink, hex, mat, navy, pink }
import ../testing/strokes { stroke_through }
import ../testing/tabs { hint, load, open_page, settle }

with test_tabs

// The strip's canvas is clear along a slit.
const slit = "#000000"

test "a wobbly stroke a third of the way down cuts a Möbius band along both thirds" {
  tab = open_page()
  tab.click("Scissors")
  draw(tab, [(-400, 150), (-100, 180), (100, 140), (400, 165)])
  expect hint(tab).starts_with("The cut met its own start after 2 laps.")
  tab.click("Pen")
  expect strip_color(tab, 1200, 160) == slit and strip_color(tab, 1200, 320) == slit

  // The outer thirds are the two sides of the pink loop, and the middle is the blue loop.
  expect [80, 240, 400].map(down => strip_color(tab, 0, down)) == [pink, blue, deep_pink]

  // The stroke itself leaves no ink.
  expect strip_color(tab, -100, 180) == blue
}

test "a cut that's made from the back shows at the other edge of the front" {
  tab = open_page()
  tab.click("2 half twists")
  tab.click("Turn over")
  tab.click("Scissors")
  draw(tab, [(400, 120), (-400, 120)])
  expect hint(tab).starts_with("The cut met its own start after 1 lap.")
  expect strip_color(tab, 0, 120) == slit and strip_color(tab, 0, 360) != slit
  tab.click("Turn over")
  expect strip_color(tab, 0, 120) != slit and strip_color(tab, 0, 360) == slit
}

// The lines that "Cut elsewhere" won't offer.
fn refused_lines(tab: BrowserTab) -> List<Text> {
  tab.click("Cut elsewhere")
  refused = tab.texts(role(:menuitem)).filter(item => tab.is_disabled(item))
  tab.press("escape")
  refused.map(item => Text(item.cut(' ').0))
}

// How far down each guide is, going by its dark label at the left of the strip.
fn guides(tab: BrowserTab) -> List<Int> {
  settle()
  List.filled_by(11, i => Int(40 * (i + 1))).filter(down => {
    hex(tab.color_at(css("#strip"), 14.0, strip_pixel(tab, 0, down + 8).1)) == mat
  })
}

test "the menu and the guides leave out a slit where it is on the face that's showing" {
  tab = open_page()
  tab.click("2 half twists")
  tab.click("Scissors")
  expect refused_lines(tab).is_empty() and guides(tab) == [160, 240, 320]
  tab.click("Cut at a third")
  expect refused_lines(tab) == ["1/3"] and guides(tab) == [240, 320]
  tab.click("Turn over")
  expect refused_lines(tab) == ["2/3"] and guides(tab) == [160, 240]

  // What the menu offers from the back can be cut, and is cut where it says.
  tab.click("Cut elsewhere")
  tab.click("1/12 of the way down")
  expect refused_lines(tab) == ["1/12", "2/3"] and strip_color(tab, 0, 40) == slit
  tab.click("Turn over")
  expect refused_lines(tab) == ["1/3", "11/12"]
}

test "a cut that sets off beyond the tape is made on the line that was drawn" {
  tab = open_page()
  scroll_to(tab, 3600)
  tab.click("Scissors")
  draw(tab, [(600, 80), (1000, 80)])
  expect refused_lines(tab) == ["1/6", "5/6"]

  // That was the top of the back, which is the bottom of the front when the twist is taken out.
  tab.click("0 half twists")
  expect refused_lines(tab) == ["5/6"]
}

test "strokes that can't be cuts are explained, and cut nothing" {
  tab = open_page()
  tab.click("Scissors")
  draw(tab, [(0, 20), (10, 460)])
  expect tab.is_visible("These scissors only cut lengthwise. Drag from side to side.")
  draw(tab, [(0, 100)])
  expect tab.is_visible("Drag a little further along the strip to make a cut.")
  draw(tab, [(-400, -20), (400, -20)])
  expect tab.is_visible("That missed the paper.")
  expect tab.is_disabled("Mend all cuts")
}

test "a line can't be cut twice, until it has been mended" {
  tab = open_page()
  tab.click("Scissors")
  tab.click("Cut at a third")
  draw(tab, [(-400, 320), (400, 320)])
  expect tab.is_visible("The paper is already cut along that line.")
  tab.click("Mend all cuts")
  expect strip_color(tab, 0, 100) == cream
  tab.click("Cut elsewhere")
  tab.click("1/6 of the way down")
  expect strip_color(tab, 0, 80) == slit and strip_color(tab, 0, 160) != slit
}

test "mending the cuts keeps the twists and the ink" {
  tab = open_page()
  tab.click("4 half twists")
  draw(tab, [(0, 100)])
  tab.click("Scissors")
  tab.click("Cut at a third")
  tab.click("Mend all cuts")
  expect tab.texts(css(".loop .facts li")) == ["2 sides", "4 half twists"]
  expect strip_color(tab, 0, 100) == navy
}

test "the paper holds together until the scissors have been round twice" {
  set_time_limit(120s)
  tab = open_page(is_calm: false)
  tab.click("Scissors")
  tab.click("Cut at a third")
  wait(2s)
  expect hint(tab) == "Cutting…"
  wait(2s)
  expect hint(tab).starts_with("One lap done") and strip_color(tab, 600, 40) == cream
  wait(2s)
  expect hint(tab).starts_with("The cut met") and strip_color(tab, 600, 40) == pink
}

test "the scissors leave a gash behind them, whichever way they were sent" {
  set_time_limit(120s)
  way = each(1, -1)
  tab = open_page(is_calm: false)
  tab.click("0 half twists")
  tab.click("Scissors")
  draw(tab, [(0, 120), (300 * way, 120)])

  // The strip follows the scissors, which are now about halfway round.
  wait(1500ms)
  expect strip_color(tab, -600 * way, 120) == mat and strip_color(tab, 600 * way, 120) == cream
  expect strip_color(tab, -600 * way, 360) == cream
}

test "a cut that's interrupted is made all the same" {
  tab = open_page(is_calm: false)
  tab.click("Scissors")
  tab.click("Cut down the middle")
  wait(1s)
  tab.click("2 half twists")
  expect not tab.is_visible("Skip") and strip_color(tab, 0, 240) == slit
  tab.click("Cut at a third")
  tab.click("Skip")
  expect strip_color(tab, 0, 160) == slit
}

// How red the strip is in each pixel, going up or down from a slit to 30 units away. The slit's own
// pixels are left out.
fn redness_from(tab: BrowserTab, down: Int, way: F64) -> List<F64> {
  settle()
  (x, y) = strip_pixel(tab, 0, down)
  count = (strip_pixel(tab, 0, down + 30).1 - y).to_int_clamped()
  List
    .filled_by(count, i => tab.color_at(css("#strip"), x, y + way * F64(i)))
    .filter(color => color.a >= 128)
    .map(color => (F64(color.r - color.g) / F64(0xd6 - 0x29)))
}

test "a fine line that's tapped with the scissors shows just above the slit, and just below it" {
  (width, height) = each((1366, 768), (1280, 800), (390, 800))
  tab = open_page()
  tab.resize(width, height)
  for button in ["0 half twists", "Fine", "Red"] { tab.click(button) }
  draw(tab, [(-400, 160), (400, 160)])
  tab.click("Scissors")
  draw(tab, [(0, 160)])
  expect strip_color(tab, 0, 160) == slit
  for way in [-1.0, 1.0] { expect redness_from(tab, 160, way)[0] > 0.7 }
}

test "a slit hides no ink, whatever the nib, the face or the lanes beside it" {
  set_time_limit(120s)
  tab = open_page()
  tab.resize(1000, 1100)  // The strip then has a pixel for every two units.
  var hidden = List<Text>()
  for face in Face.all {
    for (nib, off_center, cuts) in [
      (Nib.fine, 0, [3].list()),
      (Nib.fine, 2, [2, 3, 4].list()),
      (Nib.medium, -4, [3, 6].list()),
      (Nib.broad, 14, [3].list()),
    ] {
      down = if face == :front { 120 } else { 360 }
      line = stroke_through(
        [(0, down + off_center), (3840, down + off_center)],
        face: face,
        pen: Pen { color: :red, nib },
      )
      load(tab, Work {
        band: Band { half_twists: 2, cuts: cuts.map(cut => paper.Line(cut)) },
        strokes: [line],
      })

      for way in [-1, 1] {
        pixels = redness_from(tab, down, F64(way)).count(redness => redness > 0.6)
        expected = min(nib.radius + way * off_center, 26) / 2
        if pixels < max(expected - 1, 1) {
          hidden.push("{face.name} {nib.name} {off_center} {way}")
        }
      }
    }

    tab.click("Turn over")
  }

  expect hidden == []
}
