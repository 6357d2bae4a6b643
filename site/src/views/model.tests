import test_tabs { TestColor, css, wait }
import ../testing/flat_strip { draw, model_colors }
import ../testing/palette { ink_in }
import ../testing/tabs { open_page }

with test_tabs

test "the model shows ink on the face that it was drawn on" {
  tab = open_page()
  tab.click("0 half twists")
  tab.click("Broad")
  tab.click("Red")
  expect ink_in(model_colors(tab)) == 0

  // The near wall of a plain ring shows its outside, and above that, the far wall shows its inside.
  draw(tab, [(-400, 240), (400, 240), (0, 240)])
  colors = model_colors(tab)
  expect ink_in(colors[..colors.size / 2]) == 0 and ink_in(colors[colors.size / 2..]) > 0
  tab.click("Turn over")
  expect ink_in(model_colors(tab)) == 0
}

test "ink near the top of the strip is near the top of the model's wall, on either face" {
  tab = open_page()
  tab.click("0 half twists")
  tab.click("Broad")
  tab.click("Red")
  for _ in 0..2 {
    draw(tab, [(-400, 80), (400, 80), (0, 80)])
    wall = model_colors(tab)[16..].filter(color => color.a == 255)
    expect ink_in(wall[..wall.size / 2]) > 0 and ink_in(wall[wall.size / 2..]) == 0
    tab.click("New paper")
    tab.click("Turn over")
  }
}

test "a cut opens a gap in the model, which closes if the loops aren't pulled apart" {
  tab = open_page()
  tab.click("0 half twists")
  tab.click("Scissors")
  tab.click("Cut down the middle")
  tab.type("Pull apart", "0")
  expect runs_of_paper(model_colors(tab)) == 2
  tab.type("Pull apart", "60")
  expect runs_of_paper(model_colors(tab)) > 2
}

fn runs_of_paper(colors: [TestColor]) -> Int {
  var runs = 0
  for i in 1..colors.size {
    if colors[i - 1].a == 0 and colors[i].a > 0 { runs += 1 }
  }

  runs
}

test "the model can be turned by dragging or by the keys" {
  tab = open_page()
  at_first = model_colors(tab)
  tab.point_at(css("#model"), 300.0, 100.0)
  tab.pointer_down()
  tab.point_at(css("#model"), 420.0, 140.0)
  tab.pointer_up()
  dragged = model_colors(tab)
  expect dragged != at_first
  tab.press_in(css("#model"), "down")
  expect model_colors(tab) != dragged
}

test "the model turns by itself until it's told to hold still" {
  tab = open_page(is_calm: false)
  at_first = model_colors(tab)
  wait(1s)
  expect model_colors(tab) != at_first
  tab.click("Hold still")
  wait(3s)
  stopped = model_colors(tab)
  wait(1s)
  expect model_colors(tab) == stopped
}

test "seven half twists and a cut at a third make an open wreath, with nothing across its middle" {
  tab = open_page()
  tab.click("7 half twists")
  tab.click("Scissors")
  tab.click("Cut at a third")
  colors = model_colors(tab)
  expect runs_of_paper(colors[..14]) > 0 and runs_of_paper(colors[26..]) > 0
  expect colors[14..26].all(color => color.a == 0)
}
