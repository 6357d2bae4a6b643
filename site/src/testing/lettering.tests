// Reads lettering that's painted on a canvas, by comparing its pixels with rough letters.
import test_tabs { BrowserTab, TestColor }

// A part of a canvas, in pixels.
pub data Patch { left: F64, top: F64, width: Int, height: Int }

// How much ink there is in each pixel, from 0 to 1, row by row.
type Grid = List<List<F64>>

const unreached = 1e9

const alphabet = "123/abcfknort ←→"

// The alphabet's shapes, each of which is followed by a bar.
const shapes = """
  ####..|#####.|#####.|..##|......|##.....|.....|..###|##....|......|......|.....|.....|..|........|........|
  ..##..|....##|....##|..##|......|##.....|.....|.##..|##....|......|......|.....|.##..|..|........|........|
  ..##..|....##|....##|..#.|.####.|#####..|.####|#####|##..##|#####.|.####.|#####|#####|..|........|........|
  ..##..|....##|..###.|.##.|....##|##..##.|##...|.##..|##.##.|##..##|##..##|###..|.##..|..|.##.....|.....##.|
  ..##..|...##.|....##|.##.|.#####|##...##|##...|.##..|####..|##..##|##..##|##...|.##..|..|########|########|
  ..##..|..##..|....##|.##.|##..##|##...##|##...|.##..|####..|##..##|##..##|##...|.##..|..|.##.....|.....##.|
  ..##..|.##...|....##|.#..|##..##|##..##.|##...|.##..|##.##.|##..##|##..##|##...|.##..|..|........|........|
  ######|######|#####.|##..|.#####|#####..|.####|.##..|##..##|##..##|.####.|##...|..###|..|........|........|
  """

// Which of the choices is written in the patch, in pale letters on a dark or a clear background.
// It's none if there's nothing there.
pub fn read(tab: BrowserTab, canvas: Str, patch: Patch, choices: [Text]) -> Text? {
  seen = trimmed(List.filled_by(patch.height, y => List.filled_by(patch.width, x => {
    paleness(tab.color_at(canvas, patch.left + F64(x), patch.top + F64(y)))
  })))

  if seen.is_empty() { return none }
  copy choices.min_by(choice => difference(seen, trimmed(written(choice))))
}

fn paleness(color: TestColor) -> F64 { F64(color.g) * F64(color.a) / (255.0 * 255.0) }

fn written(text: Str) -> Grid {
  letters = alphabet.chars.list()
  shapes.lines().map(line => {
    parts = line.split('|').list()
    var row = List<F64>()
    for letter in text.chars {
      shape = parts[letters.find(letter) else panic("there's no shape for {letter}")]
      for mark in "{shape}.".bytes {
        row.push(if mark == '#' { 1.0 } else { 0.0 })
      }
    }

    row
  })
}

// Leaves out the blank rows and columns round the edges, and the tail of a slash, which is longer
// in some fonts than in others.
fn trimmed(grid: Grid) -> Grid {
  rows = grid.filter(row => row.count(ink => ink > 0.4) > 2)
  left = rows.filter_map(row => row.find_where(ink => ink > 0.4)).min() else 0
  right = rows.filter_map(row => row.find_last_where(ink => ink > 0.4)).max() else 0
  rows.map(row => row[left..=right].list())
}

// How much the pixels differ from a model that's stretched over them. Fonts make letters and gaps
// of different widths, so this takes the best way of pairing the columns off from left to right.
fn difference(seen: Grid, model: Grid) -> F64 {
  var least = List.filled_by(model[0].size + 1, i => if i == 0 { 0.0 } else { unreached })
  for x in 0..seen[0].size {
    var next: List<F64> = [unreached]
    for i in 0..model[0].size {
      var cost = 0.0
      for y, row in seen {
        cost += (row[x] - model[(2 * y + 1) * model.size / (2 * seen.size)][i]).powi(2)
      }

      next.push(cost + min(least[i], min(least[i + 1], next[i])))
    }

    least = next
  }

  least[model[0].size]
}
