import ../testing/strokes { stroke_through }

fn landed(stroke: Stroke, half_twists: HalfTwists) -> List<(Face, Int)> {
  stroke.placements(half_twists).map(placement => (placement.face, placement.shift))
}

test "a stroke that crosses the tape goes on to the back only if the band turns over" {
  stroke = stroke_through([(3800, 100), (3900, 100)])
  expect landed(stroke, 1) == [(:front, 0), (:back, -3840)]
  expect landed(stroke, 2) == [(:front, 0), (:front, -3840)]
  expect landed(stroke_through([(20, 100), (-20, 100)], face: :back), 3)
    == [(:front, 3840), (:back, 0)]
}

test "a dot beside the tape spills over it" {
  expect landed(stroke_through([(3835, 100)]), 1) == [(:front, 0), (:back, -3840)]
  expect landed(stroke_through([(3830, 100)]), 1) == [(:front, 0)]
}

test "copies reach both faces of a one-sided band, and stay on their own side of any other" {
  dot = stroke_through([(2000, 100)], pen: Pen { copies: :two })
  expect landed(dot, 1) == [(:front, 0), (:back, -1920), (:back, 0), (:front, -1920)]
  expect landed(dot, 0) == [(:front, 0), (:front, -1920)]
}

test "every other copy can be flipped" {
  dot = stroke_through([(100, 100)], pen: Pen { copies: :four, flips_copies: true })
  expect dot.placements(0).map(placement => placement.is_flipped) == [false, true, false, true]
}

test "a level line keeps only its ends, unless it turns back" {
  var stroke = stroke_through([(0, 50)])
  for x in [10, 20, 20, 30, 25] { stroke.extend(Point { x, y: 50 }) }
  expect stroke == stroke_through([(0, 50), (30, 50), (25, 50)])
}

test "each choice of copies is labeled with how many it makes in a lap" {
  for copies in Copies.all[1..] {
    expect copies.label == "{repeats(Pen { copies }, 0).size} a lap"
  }
}
