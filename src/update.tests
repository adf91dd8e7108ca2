import ./samples { add_listing, board_with, march, sample_job }

fn ask(board: Board, last: Str?, allowance: Allowance = 65_536) -> Update {
  json.decode<Update>(body(board, last, Interests {}, Choices {}, allowance, Moment.epoch()))
}

fn ids(ads: [Entry]) -> List<ListingNumber> { ads.map(ad => ad.id()) }

test "a phone that's caught up is sent only its marker" {
  board = board_with(2)
  first = ask(board, none)
  expect first.reset and ids(first.new) == [1, 2] and not first.more
  expect body(board, first.marker, Interests {}, Choices {}, 200, Moment.epoch())
    == "\{\"marker\":\"{first.marker}\"}"
}

test "a marker that can't be read starts the phone again" {
  update = ask(board_with(1), "nonsense")
  expect update.reset and ids(update.new) == [1]
}

test "all that was missed collapses to one change for each ad" {
  var board = board_with(3)
  marker = ask(board, none).marker
  for day in 21..=25 {
    _ = board.correct(1, Job { ..sample_job(), deadline: march(day) })
    _ = board.correct(2, Job { ..sample_job("Rider {day}"), deadline: march(day) })
    _ = board.correct(3, sample_job("Cook {day}"))
  }

  board.withdraw(3, :closed)
  board.flag_as_scam(add_listing(edit board, sample_job("Never seen")))

  update = ask(board, marker)
  expect update == Update {
    withdrawn: [3],
    deadlines: [(1, march(25))],
    corrected: [
      Entry.of(2, Job { ..sample_job("Rider 25"), deadline: march(25) }, is_brief: false),
    ],
    marker: update.marker,
  }
}

test "scams lead, then withdrawals, deadlines and new jobs, whatever order they happened in" {
  var board = board_with(120)
  var marker = ask(board, none).marker
  _ = add_listing(edit board)
  for number in 1..=10 {
    _ = board.correct(number, Job { ..sample_job(), deadline: march(9) })
  }

  for number in 11..=60 { board.withdraw(number, :closed) }
  for number in 61..=120 { board.flag_as_scam(number) }

  var heard = List<ListingNumber>()
  for _ in 0..10 {
    update = ask(board, marker, 200)
    heard += update.scams
      + update.withdrawn
      + update.deadlines.map(entry => entry.0)
      + ids(update.new)
    marker = update.marker
  }

  expect heard == numbers(61, 120) + numbers(11, 60) + numbers(1, 10) + [121]
}

test "warnings of dropped ads lead too, and wait their turn without drawing in later ads" {
  var board = board_with(120)
  held = ask(board, none).marker
  for number in 1..=100 { board.withdraw(number, :closed) }
  var marker = ask(board, held).marker

  board.withdraw(120, :closed)
  unseen = add_listing(edit board)
  for number in numbers(1, 110) + [unseen] { board.flag_as_scam(number) }

  var heard = List<ListingNumber>()
  for _ in 0..5 {
    update = ask(board, marker, 200)
    heard += update.scams + update.withdrawn
    expect update.more == (heard.size < 111)
    marker = update.marker
  }

  expect heard == numbers(1, 110) + [120]
}

fn numbers(first: ListingNumber, last: ListingNumber) -> List<ListingNumber> {
  List.filled_by(last - first + 1, i => ListingNumber(first + i))
}

test "an allowance is used to its last byte" {
  board = board_with(5)
  whole = body(board, none, Interests {}, Choices {}, 65_536, Moment.epoch())
  expect body(board, none, Interests {}, Choices {}, whole.size, Moment.epoch()) == whole

  short = ask(board, none, whole.size - 1)
  expect ids(short.new) == [1, 2, 3, 4] and short.more
  expect ids(ask(board, short.marker).new) == [5]
}

test "new ads wait while an ad that's past its deadline has yet to be withdrawn" {
  var board = board_with(1)
  marker = ask(board, none).marker
  _ = add_listing(edit board, Job { ..sample_job(), deadline: march(21) })
  midnight = time.parse("2027-03-21T00:00:00+01:00") else panic("that's a time")
  expect ids(
    json.decode<Update>(body(board, marker, Interests {}, Choices {}, 999, midnight - 1ms)).new
  ) == [2]

  waiting = json.decode<Update>(body(board, marker, Interests {}, Choices {}, 999, midnight))
  expect waiting == Update { more: true, marker: waiting.marker }

  board.withdraw(1, :expired)
  update = json.decode<Update>(body(board, waiting.marker, Interests {}, Choices {}, 999, midnight))
  expect update.withdrawn == [1] and ids(update.new) == [2] and not update.more
}

// Every byte of it needs an escape.
fn largest_job() -> Job {
  Job {
    title: `"`.repeat(80),
    company: `\`.repeat(80),
    place: :cross_river,
    field: :manufacturing,
    deadline: march(31),
    apply: `"`.repeat(160),
    details: "\n".repeat(500),
  }
}

test "a phone is told what allowance a large ad needs, and 2,000 is enough for any" {
  board = board_with(2, largest_job())
  stuck = ask(board, none, 200)
  expect stuck.new.is_empty() and stuck.more
  needs = stuck.needs else panic("it should say what it needs")
  expect ids(ask(board, stuck.marker, needs).new) == [1]
  expect ids(ask(board, stuck.marker, 2000).new) == [1]
}

test "2,000 bytes is enough in any place and field, and 600 for a headline" {
  largest = Job { ..largest_job(), place: each(job.Place.all), field: each(job.Field.all) }
  expect last_change(each(:opened, :new), largest).needs(2000) is none
  expect last_change(:new, largest, is_brief: true).needs(600) is none
}

// No number is longer than this one's.
fn last_change(lane: Lane, job: Job = largest_job(), is_brief: Bool = false) -> Change {
  Change { turn: Turn { lane, position: 1 << 32 }, number: 1 << 32, job, is_brief }
}

test "no job has more text than the largest" {
  Job { title, company, apply, details, place: _, field: _, deadline: _ } = largest_job()
  expect job.Name.of("{title}a") is none and job.Name.of("{company}a") is none
  expect job.Contact.of("{apply}a") is none and job.Details.of("{details}a") is none
}

test "no character that a job may have is more than doubled by its escape" {
  for code in 0..=0x10ffff {
    text = "{Char.of(u32(code)) else continue}"
    if job.Details.of(text) is not none { expect json.encode(text).size - 2 <= 2 * text.size }
  }
}

test "the envelope has room for the longest marker beside any kind of change" {
  marker = "a".repeat(marker_text.max_size)
  var update = Update { reset: true, more: true, needs: 2000, marker }
  expect json.encode(update).size <= envelope_size

  change = last_change(each(Lane.all), is_brief: each(false, true))
  update.add(change)
  expect json.encode(update).size <= envelope_size + change.size()
}

test "the least allowance has room for any withdrawal or deadline" {
  expect last_change(each(:scam, :withdrawn, :unwanted, :deadline)).needs(200) is none
}
