// A list of numbers as LEB128 varints, one after another.
import leb128

pub spec fn encoding(numbers: [u64]) -> [u8] {
  numbers.flat_map(number => leb128.encoding(Int(number)))
}

pub fn write(numbers: [u64]) -> List<u8> {
  claim result == encoding(numbers)

  var bytes = List<u8>()
  for number in numbers { leb128.put(edit bytes, number) }

  bytes
}

pub fn read(bytes: [u8]) -> List<u64>? {
  claim every written: List<u64> {
    if bytes == encoding(written) { result == written }
  }

  var numbers = List<u64>(), rest = bytes
  while not rest.is_empty() {
    invariant every written: List<u64> {
      if bytes == encoding(written) {
        numbers.size <= written.size
          and numbers == written[..numbers.size]
          and rest == encoding(written[numbers.size..])
      }
    }

    var size = 0
    numbers.push(try leb128.read(rest, edit size))
    rest = rest[size..]
  }

  numbers
}

// Each byte holds seven bits. These are the three sizes that a marker needs.
pub spec fn is_short(number: u64) -> Bool {
  size = leb128.encoding(Int(number)).size
  (number >= 1 << 21 or size <= 3)
    and (number >= 1 << 35 or size <= 5)
    and (number >= 1 << 42 or size <= 6)
}
