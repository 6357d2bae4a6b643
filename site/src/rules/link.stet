// What follows the `#` in a link. That's its kind, a dash, the drawing in base64, a dot, and a
// checksum of all that's before the dot. So changing a puzzle's kind doesn't reveal its cuts.
import codec
import crc
import ./drawing { Drawing }
import ./packing

// The most characters in a link, counting the page's own address.
pub const longest = 60_000

pub table Kind | label: Str {
  drawing      | "Link to the drawing"
  puzzle       | "Link to a puzzle"
}

pub data Parcel { kind: Kind, drawing: Drawing }

pub fn write(parcel: Parcel) -> Text {
  sealed("{parcel.kind.name}-{codec.base64_url(packing.pack(parcel.drawing))}")
}

// Returns none for a damaged link.
pub fn read(fragment: [u8]) -> Parcel? {
  (name, rest) = (try unsealed(fragment)).cut('-')
  kind = try Kind.from_name(try name.utf8())
  bytes = try codec.from_base64_exact(try rest, codec.base64_url_safe)
  Parcel { kind, drawing: try packing.unpack(bytes) }
}

const seal_size = 9

// This is in hex, since apps that find links in a message leave out a last dash or underscore.
fn seal_of(body: [u8]) -> Text { ".{codec.hex(crc.crc32(0, body).be_bytes())}" }

fn sealed(body: Str) -> Text { "{body}{seal_of(body)}" }

fn unsealed(fragment: [u8]) -> [u8]? {
  if not (seal_size <= fragment.size <= longest) { return none }
  body = fragment[..fragment.size - seal_size]
  if fragment[body.size..] == seal_of(body).bytes { body } else { none }
}

// The whole link, if it isn't too long. `page` is the page's own address.
pub fn to(page: Str, parcel: Parcel) -> Text? {
  claim if result is some(link) { link.size <= 60_000 and link == "{page}#{write(parcel)}" }

  // Any 200 strokes of 50 points fit.
  claim if page.size <= 2000 and packing.is_modest(parcel.drawing) { result is not none }

  prove if packing.is_modest(parcel.drawing) {
    packing.drawing_bytes(parcel.drawing).size <= 42_000
  } by {
    if packing.is_modest(parcel.drawing) { packing.modest_drawings_are_small(parcel.drawing) }
  }

  link = "{page}#{write(parcel)}"
  if link.size <= longest { link } else { none }
}

// A link opens exactly what was sent.
pub proof fn reads_back(parcel: Parcel) {
  claim if write(parcel) returns sent {
    if sent.size <= longest { read(sent) == parcel }
  }
}

// It opens nothing if it's cut short, at any point.
pub proof fn shows_a_missing_end(parcel: Parcel, size: Int) {
  claim if write(parcel) returns sent {
    if 0 <= size < sent.size { read(sent.bytes[..size]) is none }
  }
}

// Nor if any one of its characters is changed.
pub proof fn shows_a_change(sent: [u8], changed: [u8], at: Int) {
  require 0 <= at < sent.size and changed.size == sent.size and changed[at] != sent[at]
  require changed == sent.with_item_at(at, changed[at])
  claim read(sent) is none or read(changed) is none

  // A change before the dot gives another checksum, and any other change is to the seal itself.
  spec end = sent.size - seal_size
  if at < end {
    crc.crc32_shows_change(0, sent[..end], at, changed[at])
    prove changed[end..] == sent[end..]
  }
}
