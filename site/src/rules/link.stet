// What follows the `#` in a link. That's its kind, a dash, the drawing in base64, a dot, and a
// checksum of all that's before the dot. So changing a puzzle's kind doesn't reveal its cuts.
import codec
import crc
import ./packing { Drawing }

// The most characters in a link, counting the page's own address.
pub const longest = 60_000

pub table Kind | label: Str {
  drawing      | "Link to the drawing"
  puzzle       | "Link to a puzzle"
}

pub data Parcel { kind: Kind, drawing: Drawing }

pub fn write(parcel: Parcel) -> Text {
  sealed("{parcel.kind.name}-{codec.base64_url(packing.pack(parcel.drawing))}")
}

// Returns none for a damaged link.
pub fn read(fragment: [u8]) -> Parcel? {
  (name, rest) = (try unsealed(fragment)).cut('-')
  kind = try Kind.from_name(try name.utf8())
  bytes = try codec.from_base64_exact(try rest, codec.base64_url_safe)
  Parcel { kind, drawing: try packing.unpack(bytes) }
}

const seal_size = 9

// This is in hex, since apps that find links in a message leave out a last dash or underscore.
fn seal_of(body: [u8]) -> Text { ".{codec.hex(crc.crc32(0, body).be_bytes())}" }

fn sealed(body: Str) -> Text { "{body}{seal_of(body)}" }

fn unsealed(fragment: [u8]) -> [u8]? {
  if not (seal_size <= fragment.size <= longest) { return none }
  body = fragment[..fragment.size - seal_size]
  if fragment[body.size..] == seal_of(body).bytes { body } else { none }
}

// The whole link, if it isn't too long. `page` is the page's own address.
pub fn to(page: Str, parcel: Parcel) -> Text? {
  link = "{page}#{write(parcel)}"
  if link.size <= longest { link } else { none }
}
