// A marker as a phone stores it: a few varints and a checksum, in URL-safe base64.
import codec
import sha256
import ./board { Board }
import ./interests { Interests }
import ./listing { Version }
import ./marker { Former, Marker }
import ./varints

const checksum_size = 4

// Seven versions of 5 bytes, two interests of 6 and 3, and the checksum, in base64.
pub const max_size = 76

// Whether this is the text that a board writes for the marker.
pub spec fn spells(text: Str, marker: Marker, board: Board) -> Bool {
  marker.scam <= board.version
    and board.stamp(marker.scam) is some(stamp)
    and is_sealed(text, marker, stamp)
}

pub spec fn is_sealed(text: Str, marker: Marker, stamp: u32) -> Bool {
  opaque
  sealed = codec.base64_decoded_strict(text, codec.base64_url_safe) else return false
  size = sealed.size - checksum_size
  0 <= size <= max_size
    and sealed[..size] == varints.encoding(to_numbers(marker))
    and sealed[size..] == checksum(sealed[..size], stamp)
}

pub fn write(marker: Marker, board: Board) -> Text {
  require marker.scam <= board.version
  claim spells(result, marker, board)
  claim result.size <= max_size

  bytes = varints.write(to_numbers(marker))
  stamp = board.stamp(marker.scam) else panic("every version has a stamp")
  codec.base64_url(bytes + checksum(bytes, stamp))
}

// Returns none if the text is damaged, or speaks of changes that this board didn't make.
pub fn read(text: Str, board: Board) -> Marker? {
  claim if result is some(marker) { marker.scam <= board.version }
  claim every written: Marker {
    if spells(text, written, board) { result == written }
  }

  sealed = try codec.from_base64_exact(text, codec.base64_url_safe)
  size = try Size.of(sealed.size - checksum_size)
  marker = try from_numbers(try varints.read(sealed[..size]))
  if marker.scam > board.version { return none }
  if sealed[size..] != checksum(sealed[..size], try board.stamp(marker.scam)) { return none }
  marker
}

// A marker's other versions are written as how far they're behind its scams, which is mostly 0.
fn to_numbers(marker: Marker) -> List<u64> {
  claim varints.encoding(result).size <= 53 by {
    prove every number in result { varints.is_short(number) }
  }

  Marker { interests, former, scam, withdrawn, unwanted, deadline, wording, new } = marker
  numbers: List<u64> = [
    u64(scam),
    u64(scam - withdrawn),
    u64(scam - unwanted),
    u64(scam - deadline),
    u64(scam - wording),
    u64(scam - new),
    interests.places,
    interests.fields,
  ]

  earlier = former else return numbers
  numbers + [earlier.interests.places, earlier.interests.fields, u64(scam - earlier.through)]
}

fn from_numbers(numbers: [u64]) -> Marker? {
  claim every written: Marker {
    if numbers == to_numbers(written) { result == written }
  }

  if numbers.size is not (8 | 11) { return none }
  scam = try Version.of(try Int.of(numbers[0]))
  new = try behind(scam, numbers[5])

  var former: Former? = none
  if numbers[8..] is [places, fields, distance] {
    through = try behind(scam, distance)
    if through <= new { return none }
    former = Former { interests: try Interests.from_bits(places, fields), through }
  }

  Marker {
    scam,
    withdrawn: try behind(scam, numbers[1]),
    unwanted: try behind(scam, numbers[2]),
    deadline: try behind(scam, numbers[3]),
    wording: try behind(scam, numbers[4]),
    new,
    interests: try Interests.from_bits(numbers[6], numbers[7]),
    former,
  }
}

fn behind(scam: Version, distance: u64) -> Version? { Version.of(scam - try Int.of(distance)) }

// This only has to catch accidents. Someone who forges a marker misleads no phone but their own.
fn checksum(bytes: [u8], stamp: u32) -> List<u8> {
  copy sha256.sha256(concat([stamp.be_bytes(), bytes]))[..checksum_size]
}
