// These tests download the strip to print, and read its pixels.
import test_tabs { BrowserTab, TestColor }
import ../rules/examples { Example }
import ../rules/ink { Color, Nib, Pen }
import ../rules/printout
import ../rules/work { Work }
import ../testing/examples_menu { choose }
import ../testing/flat_strip { draw, draw_line, scroll_to }
import ../testing/palette {
  black, blue, deep_blue, deep_pink, deep_silver, deep_yellow, hex, navy, pink, red, silver, white,
  yellow,
}
import ../testing/png { Picture }
import ../testing/printed {
  download_strip, file_names, printed_color, printed_dashes, printed_left, printed_rows,
  printed_top,
}
import ../testing/sharing { open_link, sent_link }
import ../testing/strokes { stroke_through }
import ../testing/tabs { load, open_page }

with test_tabs

test "the dashes follow each cut, and those on the back meet those on the front when it's folded" {
  set_time_limit(120s)
  (band, on_front) = each(
    (Band { half_twists: 1 }, List<Int>()),
    (Band { half_twists: 0, cuts: [3] }, [120].list()),
    (Band { half_twists: 2, cuts: [11, 4] }, [160, 440].list()),
    (Band { half_twists: 3, cuts: [6, 10] }, [80, 240, 400].list()),
  )

  tab = open_page()
  load(tab, Work { band })
  expect printed_dashes(download_strip(tab))
    == on_front + on_front.reversed().map(down => 960 - down)
}

test "the dashes are found where they're white on ink, whether that's all of the way or some" {
  set_time_limit(120s)
  tab = open_page()
  load(tab, Work {
    band: Band { half_twists: 0, cuts: [3, 6] },
    strokes: [(120, 3840), (240, 2000), (360, 3840)].map(((down, end)) => stroke_through([
      (0, down),
      (end, down),
    ])),
  })

  // The lowest line of ink isn't cut.
  expect printed_dashes(download_strip(tab)) == [120, 240, 720, 840]
}

test "the strip to print is an outline of the paper, with a gray line to fold along" {
  set_time_limit(120s)
  picture = download_strip(open_page())
  expect picture.width == 3030 and picture.height == 990
  for (along, down) in [(0, 240), (3840, 720), (1000, 0), (1000, 960)] {
    expect printed_color(picture, along, down) == black
  }

  expect [240, 480, 720].map(down => printed_color(picture, 1000, down))
    == [white, "#bbbbbb", white]
}

test "the printed ink is on the face and at the place where it was drawn" {
  set_time_limit(120s)
  tab = open_page()
  scroll_to(tab, 3600)
  draw(tab, [(0, 100), (600, 100)])
  scroll_to(tab, 3840 + 1000)
  tab.click("Red")
  draw(tab, [(-100, 60), (100, 60)])
  picture = download_strip(tab)

  // The navy line goes over the tape, and carries on at the start of the back.
  spots = [200, 1000, 3700]
  expect spots.map(along => printed_color(picture, along, 100)) == [white, white, navy]
  expect spots.map(along => printed_color(picture, along, 480 + 100)) == [navy, white, white]
  expect spots.map(along => printed_color(picture, along, 480 + 60)) == [white, red, white]
  for down in [60, 420, 900] { expect printed_color(picture, 1000, down) == white }
}

// The pixels along the middle of the second line of instructions.
fn instruction(tab: BrowserTab, band: Band) -> List<Text> {
  load(tab, Work { band })
  picture = download_strip(tab)
  List.filled_by(3840, along => printed_color(picture, along, -68))
}

test "the printed instructions change with the twists and the cuts" {
  set_time_limit(120s)
  tab = open_page()
  plain = instruction(tab, Band { half_twists: 2 })
  expect instruction(tab, Band { half_twists: 3 }) != plain
  expect instruction(tab, Band { half_twists: 2, cuts: [6] }) != plain
}

// Each stripe is a number of rows, and their color.
fn rows(stripes: [(Int, Str)]) -> List<Text> {
  stripes.flat_map(((count, color)) => List.filled(count, "{color}"))
}

// The color that most of each row has, which is the paper's unless the row is full of ink.
fn paper_colors(picture: Picture) -> List<Text> {
  samples = List.filled_by(96, i => printed_rows(picture, along: 40 * i + 20))
  List.filled_by(24, row => {
    seen = samples.map(sample => copy sample[row])
    copy seen.max_by(color => seen.count(other => other == color)) else panic("nothing was seen")
  })
}

// The places, in a grid over both faces, that have just this color.
fn spots_of(picture: Picture, color: Str) -> List<(Int, Int)> {
  var spots = List<(Int, Int)>()
  for along in 4..3840 by 16 {
    for down in 4..960 by 8 {
      if printed_color(picture, along, down) == color { spots.push((along, down)) }
    }
  }

  spots
}

// Some lines of pixels that have print on them, with blank lines above and below. It stops just
// short of `right` and `bottom`.
data Block { left: Int, right: Int, top: Int, bottom: Int }

// The blocks between two heights, leaving out what's to the left of `from`. These are all pixels.
fn blocks(picture: Picture, top: Int, bottom: Int, from: Int = 0) -> List<Block> {
  var found = List<Block>()
  for y in top..bottom {
    line = List.filled_by(picture.width - from, x => picture.color_at(from + x, y).b < 255)
    left = from + (line.find(true) else continue)
    right = from + 1 + (line.find_last_where(is_marked => is_marked) else continue)
    if found.last()?.bottom == y {
      edit block = found[found.size - 1]
      block = Block {
        ..block,
        left: min(block.left, left),
        right: max(block.right, right),
        bottom: y + 1,
      }
    } else {
      found.push(Block { left, right, top: y, bottom: y + 1 })
    }
  }

  found
}

// The first line of pixels that the rectangle's outline doesn't touch.
const below_rectangle = printed_top + 722

// The words of each label begin to the right of this.
const past_patches = printed_left + 80

fn key_blocks(picture: Picture, from: Int = 0) -> List<Block> {
  blocks(picture, below_rectangle, picture.height, from: from)
}

fn patch_colors(picture: Picture) -> List<Text> {
  key_blocks(picture)[1..]
    .map(block => hex(picture.color_at(block.left + 20, (block.top + block.bottom) / 2)))
}

fn cut_at(tab: BrowserTab, fractions: [Str]) {
  tab.click("Scissors")
  for fraction in fractions {
    tab.click("Cut elsewhere")
    tab.click("{fraction} of the way down")
  }
}

test "the sea that's cut at a third is colored under its fish, whichever face is showing" {
  set_time_limit(120s)
  tab = open_page()
  choose(tab, Example.sea.label)
  fish = spots_of(download_strip(tab), "#e8720c")
  tab.click("Cut at a third")
  picture = download_strip(tab)
  face = rows([(4, pink), (4, blue), (4, deep_pink)])
  expect paper_colors(picture) == face + face
  expect patch_colors(picture) == [pink, blue]
  expect fish.size > 100 and spots_of(picture, "#e8720c") == fish
  tab.click("Turn over")
  expect download_strip(tab) == picture
  expect file_names(tab)[1..]
    == ["twisted-loop-2-linked-loops.png", "twisted-loop-2-linked-loops.png"]
}

test "a cut is printed while its scissors are still running" {
  set_time_limit(120s)
  tab = open_page(is_calm: false)
  for button in ["Scissors", "Cut down the middle"] { tab.click(button) }
  picture = download_strip(tab)
  expect tab.is_visible("Skip") and file_names(tab) == ["twisted-loop-1-loop-with-2-sides.png"]
  face = rows([(6, pink), (6, deep_pink)])
  expect printed_rows(picture) == face + face and patch_colors(picture) == [pink]
}

test "with no twist, the back has the deeper shades, the other way up" {
  set_time_limit(120s)
  tab = open_page()
  tab.click("0 half twists")
  cut_at(tab, ["1/4"])
  picture = download_strip(tab)
  expect printed_rows(picture) == rows([(3, pink), (9, blue), (9, deep_blue), (3, deep_pink)])
  expect patch_colors(picture) == [pink, blue]
  expect file_names(tab) == ["twisted-loop-2-separate-loops.png"]
}

test "the printed colors and the key follow a change of twists" {
  set_time_limit(120s)
  tab = open_page()
  tab.click("3 half twists")
  cut_at(tab, ["1/3", "1/4"])
  odd = download_strip(tab)
  face = rows([(3, pink), (1, blue), (4, yellow), (1, deep_blue), (3, deep_pink)])
  expect printed_rows(odd) == face + face
  tab.click("2 half twists")
  even = download_strip(tab)
  expect printed_rows(even)
    == rows([(3, pink), (1, blue), (8, yellow), (8, deep_yellow), (1, deep_blue), (3, deep_pink)])
  expect [odd, even].all(picture => patch_colors(picture) == [pink, blue, yellow])

  // The key is the same until its last line, where "1 side" becomes "2 sides".
  (before, after) = (key_blocks(odd), key_blocks(even))
  expect before[..3] == after[..3] and before[3].right < after[3].right
}

// The pixels of the key's first line.
fn printed_headline(tab: BrowserTab, band: Band) -> List<TestColor> {
  load(tab, Work { band })
  picture = download_strip(tab)
  Block { top, bottom, .. } = key_blocks(picture)[0]
  List.filled_by(
    picture.width * (bottom - top),
    i => picture.color_at(i % picture.width, top + i / picture.width),
  )
}

test "the key's first line is painted differently for each headline, and alike for the same one" {
  set_time_limit(120s)
  tab = open_page()
  separate = printed_headline(tab, Band { half_twists: 0, cuts: [3] })
  single = printed_headline(tab, Band { half_twists: 1, cuts: [6] })
  linked = printed_headline(tab, Band { half_twists: 1, cuts: [4] })
  expect separate != single and single != linked and linked != separate
  expect printed_headline(tab, Band { half_twists: 2, cuts: [6] }) == linked
}

const twelve_loops = Band { half_twists: 2, cuts: [1, 2, 3, 4, 5, 6, 7, 8, 9, 10, 11] }

test "twelve loops fit in the key, apart from each other, in letters as large as the instructions'" {
  set_time_limit(120s)
  tab = open_page()
  load(tab, Work { band: twelve_loops })
  picture = download_strip(tab)
  expect patch_colors(picture) == printed_rows(picture)[..12]
  lines = key_blocks(picture)
  expect lines.size == 13 and lines[0].top > below_rectangle + 20
  expect lines[12].bottom < picture.height - 20
  expect lines.all(line => line.left > 20 and line.right < picture.width - 20)

  // Nothing joins a patch to its words.
  for y in lines[1].top..picture.height { expect hex(picture.color_at(past_patches, y)) == white }

  // Each line has both tall letters and tails, as the instructions do.
  instructions = blocks(picture, 0, printed_top - 2)[0]
  lettering = key_blocks(picture, from: past_patches)
  expect lettering.size == 13
  expect lettering.all(line => line.bottom - line.top == instructions.bottom - instructions.top)
}

test "the fold still shows between silver and deep silver" {
  set_time_limit(120s)
  tab = open_page()
  load(tab, Work { band: twelve_loops })
  picture = download_strip(tab)
  expect [472, 476, 480, 484, 488].map(down => printed_color(picture, 1000, down))
    == [silver, white, "#bbbbbb", white, deep_silver]
}

test "mended paper is printed white, as it was before it was cut" {
  set_time_limit(120s)
  tab = open_page()
  tab.click("2 half twists")
  draw_line(tab, :red)
  before = download_strip(tab)
  for button in ["Scissors", "Cut down the middle", "Mend all cuts"] { tab.click(button) }
  picture = download_strip(tab)
  expect picture == before and printed_color(picture, 1920, 120) == red
  expect printed_rows(picture) == rows([(24, white)]) and key_blocks(picture).is_empty()
  expect file_names(tab) == ["twisted-loop.png", "twisted-loop.png"]
}

test "no shade hides any color of ink, even beside the fold, or any dash" {
  set_time_limit(120s)
  strokes = Face.all.flat_map(face => Color.all.map(color => {
    along = 400 * (Int(color) + 1)
    stroke_through([(along, 0), (along, 480)], face: face, pen: Pen { color })
  }))

  tab = open_page()
  load(tab, Work { band: twelve_loops, strokes })
  picture = download_strip(tab)
  for color in Color.all {
    along = 400 * (Int(color) + 1)
    expect printed_rows(picture, along: along) == rows([(24, color.css)])
    for down in [476, 484] { expect printed_color(picture, along, down) == color.css }
  }

  expect printed_dashes(picture)
    == List.filled_by(23, i => Int(40 * (i + 1))).filter(down => down != 480)
}

// How light a pixel is when it's printed in gray, from 0 to 255.
fn gray(picture: Picture, along: Int, y: Int) -> Int {
  color = picture.color_at(printed_left + along * 3 / 4, y)
  (299 * color.r + 587 * color.g + 114 * color.b) / 1000
}

// Whether a dash is much lighter or darker than the gap after it. A dash is 24 units of every 40,
// and fills the two lines of pixels that meet at its slit.
fn stands_out(picture: Picture, dash: Int, down: Int) -> Bool {
  slit = printed_top + down * 3 / 4
  [slit - 1, slit].any(y => {
    gap = gray(picture, 40 * dash + 32, y)
    [4, 12, 20].all(part => (gray(picture, 40 * dash + part, y) - gap).abs() >= 100)
  })
}

test "the dashes can be counted on a navy line that's cut along its length, and in its puzzle" {
  set_time_limit(120s)
  tab = open_page()
  load(tab, Work { strokes: [stroke_through([(0, 240), (7680, 240)])] })
  tab.click("Scissors")
  draw(tab, [(0, 240)])
  friend = open_link(sent_link(tab, :puzzle))
  (colored, waiting) = (download_strip(tab), download_strip(friend))
  for picture in [colored, waiting] {
    for down in [240, 720] {
      expect List.filled_by(96, dash => stands_out(picture, dash, down)).count(it => it) == 96
      expect [12, 32].all(along => printed_color(picture, 1000 + along, down + 4) == navy)
    }
  }

  expect printed_rows(waiting) == rows([(24, white)]) and key_blocks(waiting).is_empty()
  expect file_names(friend) == ["twisted-loop.png"]
}

// Every slit has a stretch of line in each ink and nib, four dashes long, with bare paper between.
fn stretches() -> List<(Int, Pen)> {
  Color.all.flat_map(color => Nib.all.map(nib => {
    (1 + 5 * (3 * Int(color) + Int(nib)), Pen { color, nib })
  }))
}

test "every dash stands out in gray, on any paper, and on or beside any ink, which still shows" {
  set_time_limit(240s)
  tab = open_page()
  slits = List.filled_by(23, i => Int(40 * (i + 1))).filter(down => down != 480)
  for off_center in [0, 3, 4, 7, 9, 17, 20] {
    strokes = slits.flat_map(
      down => stretches().map(
        ((dash, pen)) => stroke_through(
          [(40 * dash, down % 480 + off_center), (40 * (dash + 4), down % 480 + off_center)],
          face: if down < 480 { :front } else { :back },
          pen: pen,
        )
      )
    )

    for work in [
      Work { band: twelve_loops, strokes },
      Work { band: Band { half_twists: 2 }, strokes, cuts_to_come: twelve_loops.cuts },
    ] {
      load(tab, work)
      picture = download_strip(tab)
      for down in slits {
        // A line's round end can come between a dash and its gap.
        for dash in 0..96 {
          expect (dash % 5 == 0 and dash <= 90) or stands_out(picture, dash, down)
        }

        // The line is unbroken, even if it's fine and the dashes run down its middle.
        for (dash, pen) in stretches() {
          for along in [12, 32] {
            expect printed_color(picture, 40 * dash + along, down + max(off_center, 3))
              == pen.color.css
          }
        }
      }
    }
  }
}

// The rest follows the printed instructions with the picture's own rows and dashes. The rows are
// numbered from 0 at the top of the front to 23 at the bottom of the back.

// The row that the fold puts behind this one.
fn behind(row: Int) -> Int { 23 - row }

// The row that this one is taped to. A half twist brings the other face round, the right way up.
fn taped_to(row: Int, half_twists: Int) -> Int { (row + 12 * half_twists) % 24 }

// The rows that an ant can reach without crossing the dashes or going over an edge.
fn side_of(start: Int, half_twists: Int, dashes: [Int]) -> List<Int> {
  var reached = Set.of([start]), waiting: List<Int> = [start]
  while waiting.pop() is some(row) {
    var next: List<Int> = [taped_to(row, half_twists)]
    if row % 12 > 0 and not dashes.has(40 * row) { next.push(row - 1) }
    if row % 12 < 11 and not dashes.has(40 * (row + 1)) { next.push(row + 1) }
    for other in next {
      if reached.add(other) { waiting.push(other) }
    }
  }

  List.filled_by(24, row => Int(row)).filter(row => reached.has(row))
}

fn brightness(picture: Picture, row: Int) -> Int {
  color = picture.color_at(printed_left + 100, printed_top + 30 * row + 15)
  Int(color.r) + color.g + color.b
}

test "folded, taped and cut, the strip gives the loops in its key, with one shade to each side" {
  set_time_limit(240s)
  tab = open_page()
  for band in [
    Band { half_twists: 0, cuts: [11, 1, 5] },
    Band { half_twists: 1, cuts: [9, 6] },
    Band { half_twists: 3, cuts: [8, 4, 11] },
    Band { half_twists: 4, cuts: [7] },
    Band { half_twists: 5, cuts: [7] },
    twelve_loops,
    Band { ..twelve_loops, half_twists: 7 },
  ] {
    load(tab, Work { band })
    picture = download_strip(tab)
    (shades, dashes) = (printed_rows(picture), printed_dashes(picture))
    for along in [8, 1920, 3832] { expect printed_rows(picture, along: along) == shades }

    // Each loop's paler shade and its number of sides, as they're met going down the front.
    var loops = List<(Text, Int)>(), seen = Set<Int>()
    for row in 0..12 {
      if seen.has(row) { continue }
      (one, other) =
        (side_of(row, band.half_twists, dashes), side_of(behind(row), band.half_twists, dashes))
      for side in [one, other] {
        expect side.all(part => shades[part] == shades[side[0]])
        expect shades.count(shade => shade == shades[side[0]]) == side.size
        for part in side { seen.add(part) }
      }

      expect one == other or brightness(picture, behind(row)) < brightness(picture, row)
      loops.push((shades[row], if one == other { 1 } else { 2 }))
    }

    expect patch_colors(picture) == loops.map(((shade, _)) => copy shade)
    key = printout.key(Work { band }) else panic("there's no key")
    expect key.headline.starts_with("You should get {loops.size} ")
    for i, (_, sides) in loops { expect key.labels[i].caption.contains(": {sides} side") }
  }
}
