// Reads the loops' unrolled sides, and compares them with what an ant would see on real paper.
import random
import test_tabs { BrowserTab, css }
import ../rules/band { Band }
import ../rules/ink { Color, Copies, Pen, Stroke }
import ../rules/paper { Face }
import ../rules/tints { Tint }
import ../rules/work { Work }
import ../testing/palette { hex }
import ../testing/plain { Spot }
import ../testing/strokes { stroke_through }
import ../testing/tabs { headline, load, open_page, settle }

with test_tabs

// An ant sets off from the tape on `face`, between the heights `top` and `bottom` as it sees them.
data Walk { face: Face, top: Int, bottom: Int }

// For a cut at a quarter and one at five twelfths, these are the sides of each loop, by hand.
const two_sided_walks: List<List<Walk>> = [
  [Walk { face: :front, top: 0, bottom: 120 }, Walk { face: :back, top: 360, bottom: 480 }],
  [Walk { face: :front, top: 120, bottom: 200 }, Walk { face: :back, top: 280, bottom: 360 }],
  [Walk { face: :front, top: 200, bottom: 480 }, Walk { face: :back, top: 0, bottom: 280 }],
]

const one_sided_walks: List<List<Walk>> = [
  two_sided_walks[0],
  two_sided_walks[1],
  [Walk { face: :front, top: 200, bottom: 280 }],
]

// Broad lines in every color, which run over the tape, the cuts, the edges and each other.
fn scribbles(edit chance: random.Rng) -> List<Stroke> {
  var strokes = List<Stroke>()
  for i, color in Color.all {
    var corners = List<(Int, Int)>()
    start = chance.below(16000) - 8000
    for step in 0..4 { corners.push((start + 400 * step, chance.below(640) - 80)) }
    pen = Pen { color, nib: :broad, copies: Copies.all[5 - i], flips_copies: chance.below(2) == 0 }
    strokes.push(stroke_through(corners, face: Face.all[i % 2], pen: pen))
  }

  strokes
}

// This is none if the spot is so near an edge of some ink, or the tape, that its pixel is a blend.
fn true_color(work: Work, spot: Spot, paper_color: Str) -> Text? {
  for stroke in reverse work.strokes {
    if plain.covers(stroke, work.band.half_twists, spot, extra: -8) { return stroke.pen.color.css }
    if plain.covers(stroke, work.band.half_twists, spot, extra: 8) { return none }
  }

  if 52.0 < spot.along < 3788.0 { paper_color } else { none }
}

// Looks at spots all over one side, and returns how many of them had ink.
fn check_side(
  tab: BrowserTab,
  canvas: Str,
  work: Work,
  walk: Walk,
  paper_color: Str,
  edit chance: random.Rng,
) -> Int {
  laps = 1 + work.band.half_twists % 2
  box = tab.bounding_box(canvas)
  scale = box.width / F64(laps * 3840)
  expect box.height.is_near(F64(walk.bottom - walk.top) * scale, 1.0)

  var inked = 0
  for _ in 0..40 {
    along = chance.below(laps * 3840)
    down = 8 + chance.below(walk.bottom - walk.top - 16)
    face = if (along < 3840) == (walk.face == :front) { Face.front } else { Face.back }
    spot = Spot { face, along: F64(along % 3840), down: F64(walk.top + down) }
    expected = true_color(work, spot, paper_color) else continue
    expect hex(tab.color_at(canvas, F64(along) * scale, F64(down) * scale)) == expected
    if expected != paper_color { inked += 1 }
  }

  inked
}

test "each side of each loop shows the ink that's on it, and no other" {
  set_time_limit(120s)
  tab = open_page()
  tab.click("Look closer")
  var chance = random.new(1)

  // The same page takes each drawing in turn, so anything that's left of the last one is seen too.
  for half_twists in [0, 1, 1, 2, 5] {
    work = Work { band: Band { half_twists, cuts: [3, 5] }, strokes: scribbles(edit chance) }
    load(tab, work)
    settle()
    loops = if half_twists % 2 == 1 { one_sided_walks } else { two_sided_walks }
    expect tab.count(css(".loop figure")) == loops.sum(walks => walks.size)
    var inked = 0
    for index, walks in loops {
      tint = [Tint.pink, :blue, :yellow][index]
      for number, walk in walks {
        canvas = css(".loop.{tint.name} figure:nth-child({number + 1}) canvas")
        paper_color = if number == 0 { tint.first_side } else { tint.second_side }
        inked += check_side(tab, canvas, work, walk, paper_color, edit chance)
      }
    }

    expect inked >= 20
  }
}

test "paper that's cut along every line gives twelve loops, each in its own color" {
  set_time_limit(120s)
  tab = open_page()
  load(tab, Work { band: Band { half_twists: 2, cuts: [1, 2, 3, 4, 5, 6, 7, 8, 9, 10, 11] } })
  expect headline(tab) == "12 linked loops"
  expect Set.of(tab.texts(css(".loop h3"))).size == 12
  var colors = Set<Text>()
  for tint in Tint.all[1..] {
    for number in 1..=2 {
      colors.add(
        hex(tab.color_at(css(".loop.{tint.name} figure:nth-child({number}) canvas"), 200.0, 4.0))
      )
    }
  }

  expect colors.size == 24
}
