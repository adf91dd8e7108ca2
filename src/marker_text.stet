// A marker as a phone stores it: a few varints and a checksum, in URL-safe base64.
import codec
import leb128
import sha256
import ./board { Board }
import ./interests { Interests }
import ./listing { Version }
import ./marker { Former, Marker }

const checksum_size = 4

// A marker's other versions are written as how far they're behind its scams, which is mostly 0.
pub fn write(marker: Marker, board: Board) -> Text {
  var bytes = List<u8>()
  leb128.put(edit bytes, u64(marker.scam))
  for version in [marker.withdrawn, marker.unwanted, marker.deadline, marker.wording, marker.new] {
    leb128.put(edit bytes, u64(marker.scam - version))
  }

  put_interests(edit bytes, marker.interests)
  if marker.former is some(former) {
    put_interests(edit bytes, former.interests)
    leb128.put(edit bytes, u64(marker.scam - former.through))
  }

  stamp = board.stamp(marker.scam) else panic("a marker is never ahead of its board")
  codec.base64_url(bytes + checksum(bytes, stamp))
}

// Returns none if the text is damaged, or speaks of changes that this board didn't make.
pub fn read(text: Str, board: Board) -> Marker? {
  claim if result is some(marker) { marker.scam <= board.version }

  sealed = try codec.from_base64_exact(text, codec.base64_url_safe)
  size = try Size.of(sealed.size - checksum_size)
  marker = try parse(sealed[..size])
  if marker.scam > board.version { return none }
  if sealed[size..] != checksum(sealed[..size], try board.stamp(marker.scam)) { return none }
  marker
}

fn parse(bytes: [u8]) -> Marker? {
  var at = 0
  scam = try read_version(bytes, edit at)
  withdrawn = try read_behind(scam, bytes, edit at)
  unwanted = try read_behind(scam, bytes, edit at)
  deadline = try read_behind(scam, bytes, edit at)
  wording = try read_behind(scam, bytes, edit at)
  new = try read_behind(scam, bytes, edit at)
  interests = try read_interests(bytes, edit at)

  var former: Former? = none
  if at < bytes.size {
    former_interests = try read_interests(bytes, edit at)
    through = try read_behind(scam, bytes, edit at)
    if through <= new { return none }
    former = Former { interests: former_interests, through }
  }

  if at != bytes.size { return none }
  Marker { interests, former, scam, withdrawn, unwanted, deadline, wording, new }
}

fn put_interests(edit bytes: List<u8>, interests: Interests) {
  leb128.put(edit bytes, interests.places)
  leb128.put(edit bytes, interests.fields)
}

fn read_interests(bytes: [u8], edit at: Int) -> Interests? {
  places = try leb128.read(bytes, edit at)
  Interests { places, fields: try leb128.read(bytes, edit at) }
}

fn read_version(bytes: [u8], edit at: Int) -> Version? {
  Version.of(try Int.of(try leb128.read(bytes, edit at)))
}

fn read_behind(scam: Version, bytes: [u8], edit at: Int) -> Version? {
  Version.of(scam - try read_version(bytes, edit at))
}

// This only has to catch accidents. Someone who forges a marker misleads no phone but their own.
fn checksum(bytes: [u8], stamp: u32) -> List<u8> {
  copy sha256.sha256(concat([stamp.be_bytes(), bytes]))[..checksum_size]
}
