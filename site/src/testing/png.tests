// Reads a PNG, so that tests can look at a picture that the page has made. It only knows 8-bit
// color without interlacing, which is what a canvas gives, and it panics at anything else.
import test_tabs { TestColor }

pub type Picture {
  pub readonly width: Int,
  pub readonly height: Int,
  channels: Int,
  bytes: List<u8>,
}

pub fn Picture.color_at(self, x: Int, y: Int) -> TestColor {
  require 0 <= x < @width and 0 <= y < @height

  at = (y * @width + x) * @channels
  TestColor {
    r: @bytes[at],
    g: @bytes[at + 1],
    b: @bytes[at + 2],
    a: if @channels == 4 { @bytes[at + 3] } else { 255 },
  }
}

pub fn decode(file: [u8]) -> Picture {
  if file[1..4] != "PNG".bytes or file[24] != 8 or file[25] is not 2 | 6 or file[28] != 0 {
    panic("this isn't a plain PNG")
  }

  var packed = List<u8>(), at = 8
  while at < file.size {
    size = number_at(file, at)
    if file[at + 4..at + 8] == "IDAT".bytes { packed.extend(file[at + 8..at + 8 + size]) }
    at += size + 12
  }

  (width, height) = (number_at(file, 16), number_at(file, 20))
  channels = if file[25] == 6 { 4 } else { 3 }
  Picture { width, height, channels, bytes: unfilter(inflate(packed), width * channels, channels) }
}

fn number_at(file: [u8], at: Int) -> Int { file.be32(at) else panic("the PNG ends too soon") }

// Each line begins by saying how to guess a byte from its neighbors, and then holds the
// differences.
fn unfilter(lines: [u8], stride: Int, channels: Int) -> List<u8> {
  var bytes = List<u8>()
  for start in 0..lines.size by stride + 1 {
    for i in 0..stride {
      at = bytes.size
      left: Int = if i >= channels { bytes[at - channels] } else { 0 }
      above: Int = if start > 0 { bytes[at - stride] } else { 0 }
      guess = match lines[start] {
        0 => 0
        1 => left
        2 => above
        3 => (left + above) / 2
        else => paeth(
          left,
          above,
          if start > 0 and i >= channels { bytes[at - stride - channels] } else { 0 },
        )
      }

      bytes.push(u8.wrap(guess + lines[start + 1 + i]))
    }
  }

  bytes
}

fn paeth(left: Int, above: Int, corner: Int) -> Int {
  aim = left + above - corner
  (to_left, to_above, to_corner) = ((aim - left).abs(), (aim - above).abs(), (aim - corner).abs())
  if to_left <= min(to_above, to_corner) {
    left
  } else if to_above <= to_corner {
    above
  } else {
    corner
  }
}

// The rest undoes the compression, as RFC 1951 describes.

type Bits { bytes: [u8], at: Int }

fn Bits.next(edit self, count: Int) -> Int {
  var value = 0
  for i in 0..count {
    value += ((Int(@bytes[@at / 8]) >> (@at % 8)) & 1) << i
    @at += 1
  }

  value
}

// A Huffman code, as the symbols that have each length.
type Code { by_length: List<List<Int>> }

fn Code.new(lengths: [Int]) -> Code {
  var by_length = List.filled(16, List<Int>())
  for symbol, length in lengths { by_length[length].push(symbol) }
  Code { by_length }
}

fn Bits.symbol(edit self, code: Code) -> Int {
  var rank = 0
  for symbols in code.by_length[1..] {
    rank = 2 * rank + @next(1)
    if rank < symbols.size { return symbols[rank] }
    rank -= symbols.size
  }

  panic("the PNG has a code that stands for nothing")
}

// A length or a distance. After the first few, each `group` of symbols takes one more extra bit.
fn Bits.amount(edit self, symbol: Int, group: Int) -> Int {
  if symbol < group { return symbol }
  extra = symbol / group - 1
  ((group + symbol % group) << extra) + @next(extra)
}

fn inflate(packed: [u8]) -> List<u8> {
  var bits = Bits { bytes: packed, at: 16 }, out = List<u8>(), is_last = false
  while not is_last {
    is_last = bits.next(1) == 1
    kind = bits.next(2)
    if kind == 0 {
      bits.at = bits.at.ceil_div(8) * 8
      size = bits.next(32) % 65536
      for _ in 0..size { out.push(u8(bits.next(8))) }
    } else {
      (literals, distances) = if kind == 1 { fixed_codes() } else { read_codes(edit bits) }
      expand(edit bits, literals, distances, edit out)
    }
  }

  out
}

fn expand(edit bits: Bits, literals: Code, distances: Code, edit out: List<u8>) {
  loop {
    symbol = bits.symbol(literals)
    if symbol == 256 { return }
    if symbol < 256 {
      out.push(u8(symbol))
      continue
    }

    length = if symbol == 285 { 258 } else { 3 + bits.amount(symbol - 257, 4) }
    distance_symbol = bits.symbol(distances)
    distance = 1 + bits.amount(distance_symbol, 2)
    for _ in 0..length { out.push(out[out.size - distance]) }
  }
}

fn fixed_codes() -> (Code, Code) {
  lengths = List.filled(144, 8) + List.filled(112, 9) + List.filled(24, 7) + List.filled(8, 8)
  (Code(lengths), Code(List.filled(30, 5)))
}

const code_order = [16, 17, 18, 0, 8, 7, 9, 6, 10, 5, 11, 4, 12, 3, 13, 2, 14, 1, 15]

fn read_codes(edit bits: Bits) -> (Code, Code) {
  literals = 257 + bits.next(5)
  distances = 1 + bits.next(5)
  given = 4 + bits.next(4)
  var code_lengths = List.filled(19, 0)
  for symbol in code_order[..given] { code_lengths[symbol] = bits.next(3) }
  code = Code(code_lengths)
  var lengths = List<Int>()
  while lengths.size < literals + distances {
    symbol = bits.symbol(code)
    match symbol {
      16 => lengths.grow_by(3 + bits.next(2), lengths[lengths.size - 1])
      17 => lengths.grow_by(3 + bits.next(3), 0)
      18 => lengths.grow_by(11 + bits.next(7), 0)
      else => lengths.push(symbol)
    }
  }

  (Code(lengths[..literals]), Code(lengths[literals..]))
}

// This was packed by zlib, and has all five filters and all three kinds of block.
const sample: [u8] = embed "sample.png"

test "a picture that another program wrote reads back" {
  picture = decode(sample)
  expect picture.width == 8 and picture.height == 15
  for y in 0..15 {
    for x in 0..8 {
      blue = if (x + y) % 3 == 0 { 0 } else { 200 }
      expect picture.color_at(x, y)
        == TestColor { r: (37 * x + 11 * y) % 256, g: x * y % 5 * 60, b: blue, a: 255 }
    }
  }
}
