// Sends and opens links, and answers puzzles.
import test_tabs { BrowserTab, css, role }
import ../rules/band { Band }
import ../rules/drawing { Drawing }
import ../rules/ink { Stroke }
import ../rules/link { Kind, Parcel }
import ../rules/work { Work }
import ./tabs { load, open_page }

// This makes three loops, of which one has just one side.
pub const two_cuts = Work { band: Band { half_twists: 1, cuts: [3, 4] } }

pub fn links_offered(tab: BrowserTab) -> List<Text> {
  tab.click("Send")
  labels = tab.texts(css(".offer label"))
  tab.click("Back to the paper")
  labels
}

// The link that Send shows.
pub fn sent_link(tab: BrowserTab, kind: Kind) -> Text {
  tab.click("Send")
  shown = tab.value(role(:field, kind.label))
  tab.click("Back to the paper")
  shown
}

// A link without its origin, since the tests give each browser one of its own.
pub fn address_of(link: Str) -> Text {
  fragment = link.cut('#').1 else panic("the link carries nothing")
  "/#{fragment}"
}

// These two make a link without asking Send.
pub fn link_to(strokes: List<Stroke>, band: Band = Band {}) -> Text {
  "/#{link.write(Parcel { kind: :drawing, drawing: Drawing { band, strokes } })}"
}

pub fn puzzle_with(strokes: List<Stroke>) -> Text {
  band = Band { half_twists: 1, cuts: [4] }
  "/#{link.write(Parcel { kind: :puzzle, drawing: Drawing { band, strokes } })}"
}

// Opens a link in another browser, which has never seen the page.
pub fn open_link(link: Str, is_calm: Bool = true) -> BrowserTab {
  open_page(is_calm: is_calm, is_blank: false, browser: "friend", address: address_of(link))
}

// Opens the puzzle that Send makes of some work, in another browser.
pub fn open_puzzle(work: Work, is_calm: Bool = true) -> BrowserTab {
  sender = open_page(browser: "sender")
  load(sender, work)
  link = sent_link(sender, :puzzle)
  sender.close()
  open_link(link, is_calm: is_calm)
}

pub fn answer(tab: BrowserTab, loops: Int, one_sided: Int) {
  tab.type("How many loops will there be?", "{loops}")
  tab.type("How many will have just one side?", "{one_sided}")
  tab.click("Cut and see")
}
