// Opens the page in a tab, gives it work, and reads back what it has saved and what it says.
import json
import test_tabs { BrowserTab, css, open_blank_tab, wait }
import ../rules/ink { Color }
import ../rules/work { Work }

// A calm page has no animations.
pub fn open_page(
  has_touch: Bool = false,
  is_calm: Bool = true,
  is_blank: Bool = true,
  browser: Str = "tab",
  address: Str = "/",
) -> BrowserTab {
  tab = open_blank_tab(browser: browser)
  tab.resize(1280, 800)
  tab.set_reduced_motion(is_calm)
  tab.set_frame_rate(10)
  if has_touch { tab.add_touch_screen() }
  tab.visit(address)
  if is_blank and tab.stored(:local, "twisted-loop") is none {
    tab.store(:local, "twisted-loop", "\{}")
  }

  settle()
  tab
}

// Gives the canvases time to be painted.
pub fn settle() { wait(200ms) }

// Gives the page some work, as if another tab had saved it.
pub fn load(tab: BrowserTab, work: Work) {
  tab.store(:local, "twisted-loop", json.encode(work))
  settle()
}

pub fn saved_work(tab: BrowserTab) -> Work {
  json.decode<Work>(tab.stored(:local, "twisted-loop") else panic("nothing is saved"))
}

pub fn strokes_saved(tab: BrowserTab) -> Int { saved_work(tab).strokes.size }

pub fn colors(tab: BrowserTab) -> List<Color> {
  saved_work(tab).strokes.map(stroke => stroke.pen.color)
}

pub fn headline(tab: BrowserTab) -> Text {
  [only] = tab.texts(css(".headline")) else panic("there isn't just one headline")
  copy only
}

pub fn hint(tab: BrowserTab) -> Text { tab.texts(css(".hint [role=status]")).join("") }

// What each loop says of its share of the ink.
pub fn ink_shares(tab: BrowserTab) -> List<Text> { tab.texts(css(".loop .facts li:nth-child(4)")) }
