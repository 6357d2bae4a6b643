import ../testing/strokes { stroke_through }

const by_hand: List<u8> = [3, 2, 4, 11, 1, 1, 5, 2, 4, 1, 2, 0, 0, 0, 0, 120, 0, 2, 128]

test "the format, worked by hand, with the points that are furthest apart" {
  pen = Pen { color: :purple, nib: :broad, copies: :eight, flips_copies: true }
  drawing = Drawing {
    band: Band { half_twists: 3, cuts: [4, 11] },
    strokes: [stroke_through([(-15360, -80), (15360, 560)], face: :back, pen: pen)],
  }

  expect pack(drawing) == by_hand and unpack(by_hand) == drawing
}

test "the pen's settings keep the numbers that they have in links already sent" {
  expect Color.all[..6] == [:navy, :red, :orange, :green, :blue, :purple]
  expect Nib.all[..3] == [:fine, :medium, :broad]
  expect Copies.all[..6] == [:off, :two, :four, :six, :eight, :twelve]
}

test "any drawing is unpacked as it was packed" (drawing: Drawing) {
  expect unpack(pack(drawing)) == drawing
}

test "bytes that stop early, or go on too long, are refused" {
  for size in 0..by_hand.size { expect unpack(by_hand[..size]) is none }
  expect unpack(by_hand + [0]) is none
}

test "a number that's just out of its range is refused" {
  for (at, byte) in [
    (0, 8), (2, 0), (3, 12), (5, 2), (6, 6), (7, 3), (8, 6), (9, 2), (16, 1), (18, 129),
  ] {
    var bytes = copy by_hand
    bytes[at] = u8(byte)
    expect unpack(bytes) is none
  }

  // This stroke has no points.
  expect unpack([1, 0, 1, 0, 0, 0, 0, 0, 0]) is none
}
