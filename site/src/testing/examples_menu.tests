// Works the Examples menu, which also has the kept drawings.
import test_tabs { BrowserTab, role }

pub const last_drawing = "My last drawing"
pub const link_changes = "My changes to a link"

pub fn choose(tab: BrowserTab, item: Str) {
  tab.click("Examples")
  tab.click(item)
}

pub fn is_offered(tab: BrowserTab, item: Str) -> Bool {
  tab.click("Examples")
  items = tab.texts(role(:menuitem))
  tab.press("escape")
  items.has(item)
}
