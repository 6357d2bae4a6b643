import random
import ../testing/strokes { stroke_through }
import ./band { Band }
import ./examples { Example }
import ./ink { Color, Copies, Nib, Pen, Stroke }
import ./paper { Face }

const page = "https://teachers.example.org/"

// Strokes with all kinds of pen, whose points are anywhere that a point can be.
fn scattered(count: Size, points: Size) -> List<Stroke> {
  var chance = random.new(1)
  List.filled_by(
    count,
    i => stroke_through(
      List.filled_by(points, _ => (chance.below(30721) - 15360, chance.below(641) - 80)),
      face: Face.all[i % 2],
      pen: Pen {
        color: Color.all[i % 6],
        nib: Nib.all[i % 3],
        copies: Copies.all[i / 6 % 6],
        flips_copies: i % 5 == 0,
      },
    ),
  )
}

fn with_every_cut(strokes: List<Stroke>) -> Parcel {
  band = Band { half_twists: 6, cuts: [1, 2, 3, 4, 5, 6, 7, 8, 9, 10, 11] }
  Parcel { kind: :drawing, drawing: Drawing { band, strokes } }
}

test "a link that has been sent goes on opening" {
  // Python's base64 and zlib made this one.
  sent = "puzzle-AQIDBAEAAQEAAAE8ZAEY.ee4f86b4"
  dot = stroke_through([(100, 200)], pen: Pen { color: :red })
  parcel = Parcel {
    kind: :puzzle,
    drawing: Drawing { band: Band { cuts: [3, 4] }, strokes: [dot] },
  }

  expect read(sent) == parcel and write(parcel) == sent
}

test "a link opens what was sent" (parcel: Parcel) { expect read(write(parcel)) == parcel }

test "each example's link is under 2,000 characters, even with every cut" {
  for example in Example.all {
    expect to(page, with_every_cut(example.work().strokes)) is some(link) and link.size < 2000
  }
}

test "200 strokes of 50 points fit in a link, and 2,000 don't" {
  parcel = with_every_cut(scattered(200, 50))
  link = to(page, parcel) else panic("there's no link")
  expect link.size <= 60_000 and read(link[page.size + 1..]) == parcel
  expect to(page, with_every_cut(scattered(2000, 50))) is none
}

test "a link can have 60,000 characters, but no more" {
  parcel = with_every_cut(scattered(1, 11_000))
  room = 60_000 - write(parcel).size - 1
  expect to("a".repeat(room), parcel)?.size == 60_000
  expect to("a".repeat(room + 1), parcel) is none
  expect read(write(with_every_cut(scattered(1, 11_300)))) is none
}

test "a link is damaged if any part is left out, doubled, swapped or changed" {
  sent = write(with_every_cut(scattered(3, 4))).bytes.list()
  for at in 0..sent.size {
    expect read(sent[..at]) is none and read(sent[at + 1..]) is none
    expect read(concat([sent[..at], sent[at + 1..]])) is none
    expect read(concat([sent[..at + 1], sent[at..]])) is none
    for other in at + 1..sent.size {
      var swapped = copy sent
      swapped.swap(at, other)
      expect swapped == sent or read(swapped) is none
    }

    for byte in 0..128 {
      var changed = copy sent
      changed[at] = u8(byte)
      expect changed == sent or read(changed) is none
    }
  }
}

test "a puzzle's link can't be made into a drawing's by changing its name" {
  sent = write(Parcel { ..with_every_cut([]), kind: :puzzle })
  expect read(sent) is not none and read(sent.replace("puzzle", "drawing")) is none
}
