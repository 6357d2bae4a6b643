test "a cut down the middle of a Möbius band closes in one lap, and any other takes two" {
  expect route(1, 6) == [6]
  expect route(1, 4) == [4, 8]
  expect route(3, 11) == [11, 1]
}

test "with an even number of half twists, every cut closes in one lap" {
  expect route(0, 4) == [4]
  expect route(2, 1) == [1]
}

test "the second lap of a cut can't be cut again" {
  var band = Band { half_twists: 1 }
  expect band.cut(4)
  expect not band.cut(8)
  expect band.cuts == [4]
}
