// Which jobs a phone wants.
import ./job { Field, Job, Place }

pub type PlaceBits = u64 where it < 1 << Place.all.size
pub type FieldBits = u64 where it < 1 << Field.all.size

// Each has a bit for every place or field that's wanted. With no bits set, any will do.
pub data Interests { places: PlaceBits = 0, fields: FieldBits = 0 }

// What a phone means by the places and fields that it names.
pub spec fn is_wanted(job: Job, places: [Place], fields: [Field]) -> Bool {
  (places.is_empty() or places.has(job.place)) and (fields.is_empty() or fields.has(job.field))
}

pub fn Interests.of(places: [Place], fields: [Field]) -> Interests {
  claim every job: Job { result.covers(job) == is_wanted(job, places, fields) }

  Interests {
    places: bits_at(places.map(place => BitIndex(Int(place)))),
    fields: bits_at(fields.map(field => BitIndex(Int(field)))),
  }
}

pub fn Interests.from_bits(places: u64, fields: u64) -> Interests? {
  Interests { places: try PlaceBits.of(places), fields: try FieldBits.of(fields) }
}

pub fn Interests.covers(self, job: Job) -> Bool {
  claim never panics

  allows(@places, Int(job.place)) and allows(@fields, Int(job.field))
}

type BitIndex = Int where 0 <= it < 64

fn bits_at(indexes: [BitIndex]) -> u64 {
  claim every index: BitIndex {
    allows(result, index) == (indexes.is_empty() or indexes.has(index))
  }

  claim every limit: BitIndex {
    if every index in indexes { index < limit } { result < 1 << limit }
  }

  var bits: u64 = 0
  for at, index in indexes {
    invariant (bits == 0) == (at == 0)

    bits = with_bit(bits, index)
  }

  bits
}

fn allows(wanted: u64, index: BitIndex) -> Bool { wanted == 0 or has_bit(wanted, index) }

fn has_bit(bits: u64, index: BitIndex) -> Bool { (bits & (u64(1) << index)) != 0 }

fn with_bit(bits: u64, index: BitIndex) -> u64 {
  claim result != 0
  claim every other: BitIndex {
    has_bit(result, other) == (other == index or has_bit(bits, other))
  }

  claim every limit: BitIndex {
    if index < limit and bits < 1 << limit { result < 1 << limit }
  }

  bits | (u64(1) << index)
}
