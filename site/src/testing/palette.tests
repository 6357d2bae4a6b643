// The colors that tests expect. They're written out here, so that a slip in the page's own shows.
import test_tabs { TestColor }

// These are inks.
pub const navy = "#1d2b53"
pub const red = "#d6293e"
pub const green = "#12814f"

// Uncut paper is cream, and a loop's second side is a deeper shade than its first.
pub const cream = "#fdf6e3"
pub const pink = "#ffcdd2"
pub const deep_pink = "#f7a3b0"
pub const blue = "#c4e4ff"
pub const deep_blue = "#93c6f5"
pub const yellow = "#fff0a0"
pub const deep_yellow = "#f2d15c"
pub const silver = "#e6e8ea"
pub const deep_silver = "#bcc2c8"

// The cutting mat shows through a gash, and the guides' labels match it.
pub const mat = "#12302f"

// The strip to print has these for its paper and its lines.
pub const white = "#ffffff"
pub const black = "#222222"

pub fn hex(color: TestColor) -> Text { "#{color.r.hex(2)}{color.g.hex(2)}{color.b.hex(2)}" }

// How many of the colors are red ink, in any light.
pub fn ink_in(colors: [TestColor]) -> Int {
  colors.count(color => color.a == 255 and color.r > 2 * color.g)
}
