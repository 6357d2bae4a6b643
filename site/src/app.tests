import test_tabs { css }
import ./testing/tabs { open_page }

with test_tabs

test "the page fits a phone, with the model and the strip on the first screen together" {
  tab = open_page(has_touch: true, is_blank: false)
  tab.resize(360, 720)
  tab.click("Scissors")
  tab.click("Cut at a third")
  expect not tab.overflows_horizontally(css("html"))
  (model, strip) = (tab.bounding_box(css("#model")), tab.bounding_box(css("#strip")))
  expect model.y >= 0.0 and strip.y + strip.height <= 720.0
}

test "nothing that's clicked at random makes the page panic" {
  set_time_limit(120s)
  tab = open_page(is_blank: false)
  tab.run_random_steps(60)
}
