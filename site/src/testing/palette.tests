// The colors that tests expect. They're written out here, so that a slip in the page's own shows.
import test_tabs { TestColor }

pub const navy = "#1d2b53"
pub const red = "#d6293e"
pub const green = "#12814f"
pub const white = "#ffffff"
pub const black = "#222222"
pub const cream = "#fdf6e3"

pub fn hex(color: TestColor) -> Text { "#{color.r.hex(2)}{color.g.hex(2)}{color.b.hex(2)}" }

// How many of the colors are red ink, in any light.
pub fn ink_in(colors: [TestColor]) -> Int {
  colors.count(color => color.a == 255 and color.r > 2 * color.g)
}
