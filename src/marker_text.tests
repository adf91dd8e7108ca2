import ./samples { add_listing, board_with, sample_job }

type Recent = Int where 0 <= it <= 200

test "a marker reads back as it was written" (
  heard: [Recent; 6],
  interests: Interests,
  former_interests: Interests?,
) {
  board = board_with(200)
  marker = Marker {
    interests,
    former: if heard[5] < heard[0] {
      former_interests.map(earlier => Former { interests: earlier, through: heard[0] })
    } else {
      none
    },
    scam: 200,
    withdrawn: heard[1],
    unwanted: heard[2],
    deadline: heard[3],
    wording: heard[4],
    new: heard[5],
  }

  expect read(write(marker, board), board) == marker
}

test "a marker with any one character changed, or cut short, isn't read" {
  board = board_with(5)
  text = write(Marker.caught_up(Interests.of([:lagos], [:tech]), 5), board)
  expect text.size <= 24
  for at in 0..text.size {
    expect read(text[..at], board) is none
    expect read("{text[..at]}{if text[at] == 'A' { "B" } else { "A" }}{text[at + 1..]}", board)
      is none
  }
}

test "after a restore, only markers from before the backup are read" {
  backup = board_with(2)
  var lost = copy backup, restored = copy backup
  _ = add_listing(edit lost, sample_job("Lost"))
  earlier = write(Marker.caught_up(Interests {}, 2), lost)
  later = write(Marker.caught_up(Interests {}, 3), lost)
  expect read(later, restored) is none

  _ = add_listing(edit restored, sample_job("Another"))
  expect read(later, restored) is none and read(earlier, restored) is not none
}

test "any bytes can be parsed without a panic" (bytes: List<u8>) {
  _ = from_numbers(varints.read(bytes) else [])
  expect read(codec.base64_url(bytes), board_with(1)) is none
}

test "any numbers can be parsed without a panic" (numbers: [u64; 11]) {
  used = numbers[..each(8, 11)]
  if from_numbers(used) is some(marker) { expect to_numbers(marker) == used }
}

// Phones keep their markers across releases, and a new layout would reset every one of them.
test "a marker's layout is fixed" {
  marker = Marker {
    interests: Interests.of([:abia, :anambra], [:agriculture]),
    former: Former { interests: Interests.of([:remote], [:other]), through: 294 },
    scam: 300,
    withdrawn: 299,
    unwanted: 298,
    deadline: 297,
    wording: 296,
    new: 200,
  }

  expect to_numbers(marker) == [300, 1, 2, 3, 4, 100, 9, 2, 1 << 37, 1 << 16, 6]
  expect write(Marker.empty(Interests.of([:lagos], [:tech]), 0), Board())
    == "AAAAAAAAgICACIBACIPjpA"
}
