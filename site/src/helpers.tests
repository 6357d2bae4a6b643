// Steps and questions that the page tests share.
import json
import test_tabs { BrowserTab, TestColor, becomes_true, css, open_blank_tab, role, wait }
import ./rules/ink { Color }
import ./rules/link { Kind }
import ./rules/work { Work }
import ./testing/png { Picture }

pub const navy = "#1d2b53"
pub const red = "#d6293e"
pub const green = "#12814f"
pub const white = "#ffffff"
pub const black = "#222222"
pub const cream = "#fdf6e3"
pub const last_drawing = "My last drawing"
pub const link_changes = "My changes to a link"

// A calm page has no animations.
pub fn open_page(
  has_touch: Bool = false,
  is_calm: Bool = true,
  is_blank: Bool = true,
  browser: Str = "tab",
  address: Str = "/",
) -> BrowserTab {
  tab = open_blank_tab(browser: browser)
  tab.resize(1280, 800)
  tab.set_reduced_motion(is_calm)
  tab.set_frame_rate(10)
  if has_touch { tab.add_touch_screen() }
  tab.visit(address)
  if is_blank and tab.stored(:local, "twisted-loop") is none {
    tab.store(:local, "twisted-loop", "\{}")
  }

  settle()
  tab
}

// Gives the page some work, as if another tab had saved it.
pub fn load(tab: BrowserTab, work: Work) {
  tab.store(:local, "twisted-loop", json.encode(work))
  settle()
}

pub fn saved_work(tab: BrowserTab) -> Work {
  json.decode<Work>(tab.stored(:local, "twisted-loop") else panic("nothing is saved"))
}

// Gives the canvases time to be painted.
pub fn settle() { wait(200ms) }

// The strip's pixel for a spot that's `ahead` of its middle and `down` from the paper's top edge.
// The canvas is 560 units of paper high, and the paper begins 40 units down it.
pub fn strip_pixel(tab: BrowserTab, ahead: Int, down: Int) -> (F64, F64) {
  box = tab.bounding_box(css("#strip"))
  scale = box.height / 560.0
  (box.width / 2.0 + F64(ahead) * scale, F64(down + 40) * scale)
}

pub fn point_on_strip(tab: BrowserTab, ahead: Int, down: Int) {
  (x, y) = strip_pixel(tab, ahead, down)
  tab.point_at(css("#strip"), x, y)
}

// Presses at the first spot and moves through the rest, without letting go.
pub fn begin_stroke(tab: BrowserTab, spots: [(Int, Int)]) {
  for i, (ahead, down) in spots {
    point_on_strip(tab, ahead, down)
    if i == 0 { tab.pointer_down() }
  }

  settle()
}

pub fn draw(tab: BrowserTab, spots: [(Int, Int)]) {
  begin_stroke(tab, spots)
  tab.pointer_up()
  settle()
}

pub fn choose(tab: BrowserTab, item: Str) {
  tab.click("Examples")
  tab.click(item)
}

pub fn is_offered(tab: BrowserTab, item: Str) -> Bool {
  tab.click("Examples")
  items = tab.texts(role(:menuitem))
  tab.press("escape")
  items.has(item)
}

pub fn draw_line(tab: BrowserTab, color: Color) {
  tab.click("Pen")
  tab.click(color.label)
  draw(tab, [(-400, 120), (400, 120)])
}

pub fn colors(tab: BrowserTab) -> List<Color> {
  saved_work(tab).strokes.map(stroke => stroke.pen.color)
}

// The link that Send shows.
pub fn sent_link(tab: BrowserTab, kind: Kind) -> Text {
  tab.click("Send")
  shown = tab.value(role(:field, kind.label))
  tab.click("Back to the paper")
  shown
}

// Opens a link in another browser, which has never seen the page.
pub fn open_link(link: Str, is_calm: Bool = true) -> BrowserTab {
  fragment = link.cut('#').1 else panic("the link carries nothing")
  open_page(is_calm: is_calm, is_blank: false, browser: "friend", address: "/#{fragment}")
}

// Opens the puzzle that Send makes of some work, in another browser.
pub fn open_puzzle(work: Work, is_calm: Bool = true) -> BrowserTab {
  sender = open_page(browser: "sender")
  load(sender, work)
  link = sent_link(sender, :puzzle)
  sender.close()
  open_link(link, is_calm: is_calm)
}

pub fn answer(tab: BrowserTab, loops: Int, one_sided: Int) {
  tab.type("How many loops will there be?", "{loops}")
  tab.type("How many will have just one side?", "{one_sided}")
  tab.click("Cut and see")
}

pub fn links_offered(tab: BrowserTab) -> List<Text> {
  tab.click("Send")
  labels = tab.texts(css(".offer label"))
  tab.click("Back to the paper")
  labels
}

// The lines that have dashes a little to the left of the strip's middle, counted from its top.
pub fn dashed_lines(tab: BrowserTab) -> List<Int> {
  settle()
  List.filled_by(11, i => Int(i + 1)).filter(line => {
    dark = [-500, -485, -470, -455].count(ahead => {
      (x, y) = strip_pixel(tab, ahead, 40 * line)
      color = tab.color_at(css("#strip"), x, y)
      color.a == 255 and max(color.r, max(color.g, color.b)) < 80
    })

    0 < dark < 4
  })
}

pub fn hex(color: TestColor) -> Text { "#{color.r.hex(2)}{color.g.hex(2)}{color.b.hex(2)}" }

pub fn strip_color(tab: BrowserTab, ahead: Int, down: Int) -> Text {
  settle()
  (x, y) = strip_pixel(tab, ahead, down)
  hex(tab.color_at(css("#strip"), x, y))
}

// Scrolls so that the middle of the strip is this far along the front, or past 3840, the back.
pub fn scroll_to(tab: BrowserTab, position: Int) {
  tab.type("Position along the paper", "{position}")
}

// The colors in a line down the middle of the model.
pub fn model_colors(tab: BrowserTab) -> List<TestColor> {
  settle()
  box = tab.bounding_box(css("#model"))
  List.filled_by(40, i => tab.color_at(css("#model"), box.width / 2.0, box.height * F64(i) / 40.0))
}

// How many of the colors are red ink, in any light.
pub fn ink_in(colors: [TestColor]) -> Int {
  colors.count(color => color.a == 255 and color.r > 2 * color.g)
}

pub fn download_strip(tab: BrowserTab) -> Picture {
  earlier = tab.downloads().size
  tab.click("Strip to print")
  expect becomes_true(10s, () => tab.downloads().size > earlier)
  png.decode(tab.downloads()[earlier].body)
}

pub fn file_names(tab: BrowserTab) -> List<Text> { tab.downloads().map(file => copy file.name) }

// The strip to print has three pixels for every four units, and the paper's corner is this far in.
pub const printed_left = 75
pub const printed_top = 195

// `down` is measured from the top of the front. The fold is at 480, and the back is below that.
pub fn printed_color(picture: Picture, along: Int, down: Int) -> Text {
  hex(picture.color_at(printed_left + along * 3 / 4, printed_top + down * 3 / 4))
}

// The color of each row, from the top of the front to the bottom of the back.
pub fn printed_rows(picture: Picture, along: Int = 1000) -> List<Text> {
  List.filled_by(24, row => printed_color(picture, along, 40 * row + 20))
}

// How far down each dashed line is. A dash is 24 units of every 40.
pub fn printed_dashes(picture: Picture) -> List<Int> {
  List.filled_by(23, i => Int(40 * (i + 1))).filter(down => {
    [0, 1920, 3800].all(
      along => printed_color(picture, along + 12, down) == black
        and printed_color(picture, along + 32, down) != black
    )
  })
}
