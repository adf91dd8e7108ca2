// A list of numbers as LEB128 varints, one after another.
import leb128

pub spec fn encoding(numbers: [u64]) -> [u8] {
  numbers.flat_map(number => leb128.encoding(Int(number)))
}

pub fn write(numbers: [u64]) -> List<u8> {
  claim result == encoding(numbers)

  var bytes = List<u8>()
  for at, number in numbers {
    invariant bytes == encoding(numbers[..at])

    leb128.put(edit bytes, number)
  }

  bytes
}

pub fn read(bytes: [u8]) -> List<u64>? {
  claim every written: List<u64> {
    if bytes == encoding(written) { result == written }
  }

  var numbers = List<u64>(), rest = bytes
  while not rest.is_empty() {
    invariant every written: List<u64> {
      if bytes == encoding(written) {
        numbers.size <= written.size
          and numbers == written[..numbers.size]
          and rest == encoding(written[numbers.size..])
      }
    }

    prove every written: List<u64> {
      if bytes == encoding(written) {
        numbers.size < written.size and starts_with(rest, written, numbers.size)
      }
    } by {
      next_reads_back(rest, written, numbers.size)
    }

    var size = 0
    numbers.push(try leb128.read(rest, edit size))
    rest = rest[size..]
  }

  numbers
}

// Reading `bytes` gives `numbers[at]`, and leaves the numbers after it.
spec fn starts_with(bytes: [u8], numbers: [u64], at: Int) -> Bool {
  size = leb128.end(bytes, 0)
  0 <= at < numbers.size
    and size > 0
    and leb128.first(bytes) == numbers[at]
    and bytes[size..] == encoding(numbers[at + 1..])
}

proof fn next_reads_back(bytes: [u8], numbers: [u64], at: Int) {
  require 0 <= at < numbers.size, bytes == encoding(numbers[at..])
  claim starts_with(bytes, numbers, at)

  prove numbers[at..] == [numbers[at]] + numbers[at + 1..]
  prove bytes == leb128.encoding(Int(numbers[at])) + encoding(numbers[at + 1..])

  leb128.reads_back(bytes, numbers[at])
}

pub spec fn is_short(number: u64) -> Bool {
  size = leb128.encoding(Int(number)).size
  (number >= 1 << 21 or size <= 3)
    and (number >= 1 << 35 or size <= 5)
    and (number >= 1 << 42 or size <= 6)
}

pub proof fn size_follows_bits(number: u64) {
  claim is_short(number) by { unfold leb128.encoding(Int(number)) 6 }
}
