// Downloads the strip to print, and reads its pixels.
import test_tabs { BrowserTab, TestFile, wait }
import ../rules/ink { Color }
import ./palette { black, hex, white }
import ./png { Picture }

pub fn download_file(tab: BrowserTab) -> TestFile {
  earlier = tab.downloads().size
  tab.click("Strip to print")

  // The browser makes the picture in real time, in which the page's clock could run past any
  // deadline. So this hardly moves that clock, and leaves the deadline to the test's time limit.
  while tab.downloads().size == earlier { wait(1ms) }
  copy tab.downloads()[earlier]
}

pub fn download_strip(tab: BrowserTab) -> Picture { png.decode(download_file(tab).body) }

pub fn file_names(tab: BrowserTab) -> List<Text> { tab.downloads().map(file => copy file.name) }

// The strip to print has three pixels for every four units, and the paper's corner is this far in.
pub const printed_left = 75
pub const printed_top = 195

// `down` is measured from the top of the front. The fold is at 480, and the back is below that.
pub fn printed_color(picture: Picture, along: Int, down: Int) -> Text {
  hex(picture.color_at(printed_left + along * 3 / 4, printed_top + down * 3 / 4))
}

// The color of each row, from the top of the front to the bottom of the back.
pub fn printed_rows(picture: Picture, along: Int = 1000) -> List<Text> {
  List.filled_by(24, row => printed_color(picture, along, 40 * row + 20))
}

// How far down each dashed line is.
pub fn printed_dashes(picture: Picture) -> List<Int> {
  List
    .filled_by(23, i => Int(40 * (i + 1)))
    .filter(down => [0, 1920, 3800].all(along => has_dash(picture, along, down)))
}

// A dash is 24 units of every 40. It's dark on bare paper, and white on ink.
fn has_dash(picture: Picture, along: Int, down: Int) -> Bool {
  (dash, gap) = (printed_color(picture, along + 12, down), printed_color(picture, along + 32, down))
  if Color.all.any(ink => ink.css == gap) { dash == white } else { dash == black and gap != black }
}
