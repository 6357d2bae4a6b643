fn line_for(places: [(Int, Int)]) -> Line { straighten(places.map(((x, y)) => Point { x, y })) }

test "a wobbly stroke becomes the line that it wobbles about" {
  expect line_for([(0, 220), (200, 265), (400, 215), (600, 260)]) == 6
  expect line_for([(900, 150), (600, 175), (300, 145)]) == 4
}

test "a hook at the end doesn't move the cut" {
  expect line_for([(0, 160), (800, 160), (802, 220), (803, 280), (804, 340)]) == 4
}

test "a stroke along the very edge trims off one row" {
  expect line_for([(0, 2), (500, 2)]) == 1
  expect line_for([(0, 480), (500, 480)]) == 11
}

test "a tap, a stroke across the strip and one that misses the paper are refused" {
  expect line_for([(5, 5)]) fails Refusal.too_short
  expect line_for([(0, 100), (159, 100)]) fails Refusal.too_short
  expect line_for([(0, 100), (160, 100)]) == 3
  expect line_for([(0, 0), (10, 480)]) fails Refusal.crosswise
  expect line_for([(0, 0), (400, 201)]) fails Refusal.crosswise
  expect line_for([(0, -20), (400, -30)]) fails Refusal.off_the_paper
}
