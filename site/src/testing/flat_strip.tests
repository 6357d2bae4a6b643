// Points and draws on the flat strip, and reads its pixels and the model's.
import test_tabs { BrowserTab, TestColor, css }
import ../rules/ink { Color }
import ./palette { hex }
import ./tabs { settle }

// The strip's pixel for a spot that's `ahead` of its middle and `down` from the paper's top edge.
// The canvas is 560 units of paper high, and the paper begins 40 units down it.
pub fn strip_pixel(tab: BrowserTab, ahead: Int, down: Int) -> (F64, F64) {
  box = tab.bounding_box(css("#strip"))
  scale = box.height / 560.0
  (box.width / 2.0 + F64(ahead) * scale, F64(down + 40) * scale)
}

pub fn point_on_strip(tab: BrowserTab, ahead: Int, down: Int) {
  (x, y) = strip_pixel(tab, ahead, down)
  tab.point_at(css("#strip"), x, y)
}

// Presses at the first spot and moves through the rest, without letting go.
pub fn begin_stroke(tab: BrowserTab, spots: [(Int, Int)]) {
  for i, (ahead, down) in spots {
    point_on_strip(tab, ahead, down)
    if i == 0 { tab.pointer_down() }
  }

  settle()
}

pub fn draw(tab: BrowserTab, spots: [(Int, Int)]) {
  begin_stroke(tab, spots)
  tab.pointer_up()
  settle()
}

pub fn draw_line(tab: BrowserTab, color: Color) {
  tab.click("Pen")
  tab.click(color.label)
  draw(tab, [(-400, 120), (400, 120)])
}

pub fn add_dot(tab: BrowserTab) {
  tab.click("Navy")
  draw(tab, [(0, 300)])
}

// Scrolls so that the middle of the strip is this far along the front, or past 3840, the back.
pub fn scroll_to(tab: BrowserTab, position: Int) {
  tab.type("Position along the paper", "{position}")
}

pub fn strip_color(tab: BrowserTab, ahead: Int, down: Int) -> Text {
  settle()
  (x, y) = strip_pixel(tab, ahead, down)
  hex(tab.color_at(css("#strip"), x, y))
}

// The lines that have dashes a little to the left of the strip's middle, counted from its top.
pub fn dashed_lines(tab: BrowserTab) -> List<Int> {
  settle()
  List.filled_by(11, i => Int(i + 1)).filter(line => {
    dark = [-500, -485, -470, -455].count(ahead => {
      (x, y) = strip_pixel(tab, ahead, 40 * line)
      color = tab.color_at(css("#strip"), x, y)
      color.a == 255 and max(color.r, max(color.g, color.b)) < 80
    })

    0 < dark < 4
  })
}

// The colors in a line down the middle of the model.
pub fn model_colors(tab: BrowserTab) -> List<TestColor> {
  settle()
  box = tab.bounding_box(css("#model"))
  List.filled_by(40, i => tab.color_at(css("#model"), box.width / 2.0, box.height * F64(i) / 40.0))
}
